// A stone's shape, as it's seen from above.
import ./edge { Edge }
import ./grid { Area, Cell, Point, direction, middle_of }

// No part of a stone is further from its center than this many times its radius.
const longest_reach = 1.2

// From the smallest stone that's on offer to the largest.
pub type Radius = F64 where 18.0 <= it <= 42.0

// The seed chooses the lumps, so that no two stones look alike.
pub data Stone { center: Point, radius: Radius, seed: u16 }

// How far the edge is from the center in one direction. The lumps are small enough to leave the
// stone convex, so that a rake can follow its edge all the way round.
pub fn Stone.radius_at(self, angle: F64) -> F64 {
  seed = F64(@seed)
  oval = 0.13 * (2.0 * angle + seed * 1.7).cos()
  egg = 0.035 * (3.0 * angle + seed * 2.9).cos()
  @radius * (1.0 + oval + egg)
}

pub fn Stone.outline_at(self, angle: F64) -> Point {
  @center + direction(angle) * @radius_at(angle)
}

pub fn Stone.edge_at(self, angle: F64) -> Edge {
  backward = @outline_at(angle - 0.01) - @outline_at(angle + 0.01)
  Edge { at: @outline_at(angle), outward: backward.perpendicular().normalize_or_zero() }
}

// This starts on the line from the center, and slides along the edge until it faces `place`.
pub fn Stone.edge_nearest(self, place: Point) -> Edge {
  away = place - @center
  var angle = away.y.atan2(away.x)
  for _ in 0..8 {
    edge = @edge_at(angle)
    angle += edge.outward.cross(place - edge.at) / (@radius + 1.3 * max(edge.gap_to(place), 0.0))
  }

  @edge_at(angle)
}

// How far a point is beyond the edge, on the line from the center. It's negative inside the stone.
pub fn Stone.gap_to(self, place: Point) -> F64 {
  away = place - @center
  away.length() - @radius_at(away.y.atan2(away.x))
}

pub fn Stone.reach(self) -> F64 { @radius * longest_reach }

pub fn Stone.area(self, margin: F64) -> Area { Area.around(@center, @reach() + margin) }

pub fn Stone.covers(self, cell: Cell) -> Bool {
  place = middle_of(cell)
  (place - @center).length_squared() <= @reach() * @reach() and @gap_to(place) <= 0.0
}
