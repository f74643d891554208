// The line that a string would take, pulled tight round some stones.
import math { tau }
import ./edge { Edge }
import ./grid { Point, distance }
import ./stone { Stone }

// With this many corners on each stone, the string cuts into none by as much as a tenth of a cell.
const corners_per_stone = 72

// A straight piece of the string. It starts at `edge.at`, and runs clockwise round the stones.
data Span { edge: Edge, length: F64 }

fn Span.point_at(self, along: F64) -> Point { @edge.at + @edge.outward.perpendicular() * along }

// This is asked of every span several times a step, so it's written out to save making vectors.
fn Span.gap_to(self, place: Point) -> F64 {
  (place.x - @edge.at.x) * @edge.outward.x + (place.y - @edge.at.y) * @edge.outward.y
}

pub type Shore { spans: Frozen<List<Span>> }

pub fn Shore.round(stones: [Stone]) -> Shore {
  require not stones.is_empty()

  points = stones.flat_map(outline_of).sorted_by(at => (at.x.ordered_bits(), at.y.ordered_bits()))
  corners = half_way_round(points) + half_way_round(points.reversed())
  spans = List.filled_by(corners.size, i => {
    (from, to) = (corners[i], corners[(i + 1) % corners.size])
    outward = (from - to).perpendicular().normalize_or_zero()
    Span { edge: Edge { at: from, outward }, length: distance(from, to) }
  })

  Shore { spans: Frozen.of(spans) }
}

fn outline_of(stone: Stone) -> List<Point> {
  List.filled_by(corners_per_stone, i => stone.outline_at(tau * F64(i) / F64(corners_per_stone)))
}

// The points that a string touches on its way clockwise from the first to the last, without the
// last. They have to be in order across the tray.
fn half_way_round(points: [Point]) -> List<Point> {
  var corners = List<Point>()
  for next in points {
    while corners is [.., before, last] and (last - before).cross(next - last) <= 0.0 {
      _ = corners.pop()
    }

    corners.push(next)
  }

  _ = corners.pop()
  corners
}

// A shore has no dents, so the nearest span is the one whose line a place is furthest beyond.
pub fn Shore.edge_nearest(self, place: Point) -> Edge {
  span = @spans.max_by(span => span.gap_to(place)) else panic("a shore has spans")
  along = span.edge.outward.cross(place - span.edge.at)
  at = span.point_at(along.clamp(0.0, span.length))
  is_off_a_corner = span.gap_to(place) > 0.01 and not 0.0 <= along <= span.length
  Edge {
    at,
    outward: if is_off_a_corner { (place - at).normalize_or_zero() } else { span.edge.outward },
  }
}

// How far a place is beyond the shore. It's negative inside.
pub fn Shore.gap_to(self, place: Point) -> F64 { @edge_nearest(place).gap_to(place) }

// Whether the gap between two shores is less than `gap`. It is if they cross, or one is inside the
// other.
pub fn Shore.is_within(self, other: Shore, gap: F64) -> Bool {
  if @is_clear_of(other, gap) or other.is_clear_of(self, gap) { return false }
  are_apart = @is_clear_of(other, 0.0) or other.is_clear_of(self, 0.0)
  not are_apart or @has_corner_within(other, gap) or other.has_corner_within(self, gap)
}

// Whether all of the other shore is at least `gap` beyond the line of one span.
fn Shore.is_clear_of(self, other: Shore, gap: F64) -> Bool {
  @spans.any(span => other.spans.all(far => span.gap_to(far.edge.at) >= gap))
}

fn Shore.has_corner_within(self, other: Shore, gap: F64) -> Bool {
  @spans.any(span => other.gap_to(span.edge.at) < gap)
}

pub fn Shore.corners(self) -> List<Point> { @spans.map(span => span.edge.at) }

// How far the shore reaches beyond a place, in one direction.
pub fn Shore.reach(self, from: Point, way: Point) -> F64 {
  @spans.map(span => (span.edge.at - from).dot(way)).max() else panic("a shore has spans")
}

// Evenly spaced places all the way round, clockwise, and no more than `spacing` apart.
pub fn Shore.outline(self, spacing: F64) -> List<Edge> {
  length = @spans.map(span => span.length).sum()
  stride = length / (length / spacing).ceil()
  var edges = List<Edge>(), along = stride / 2.0
  for span in @spans.value {
    while along < span.length {
      edges.push(Edge { ..span.edge, at: span.point_at(along) })
      along += stride
    }

    along -= span.length
  }

  edges
}
