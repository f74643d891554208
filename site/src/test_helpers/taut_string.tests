// A slow model of a string that's pulled tight round stones, which shares no code with `shore`.
// Everything is measured by how far the stones reach in each direction.
import math { tau }
import ../garden/grid { Point, direction }
import ../garden/stone { Stone }

pub data Taut { points: List<Point> }

pub fn Taut.round(stones: [Stone]) -> Taut {
  Taut {
    points: stones.flat_map(stone => List.filled_by(100, i => stone.outline_at(F64(i) / 15.9))),
  }
}

fn Taut.reach(self, way: Point) -> F64 {
  var furthest = -1e9
  for at in @points { furthest = max(furthest, at.x * way.x + at.y * way.y) }
  furthest
}

// The width of the widest straight path that runs between the two. It's negative if they overlap.
pub fn Taut.gap_between(self, other: Taut) -> F64 {
  var best = 0.0, widest = -1e9
  for (step, steps) in [(tau / 120.0, 60), (tau / 1200.0, 10), (tau / 12000.0, 10)] {
    middle = copy best
    for i in -steps..=steps {
      angle = middle + F64(i) * step
      width = -other.reach(-direction(angle)) - @reach(direction(angle))
      if width > widest {
        best = angle
        widest = width
      }
    }
  }

  widest
}

pub fn Taut.gap_to(self, place: Point) -> F64 { @gap_between(Taut { points: [place] }) }
