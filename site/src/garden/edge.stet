import ./grid { Point }

// A place on the outline of something, and the direction that leads straight away from it.
pub data Edge { at: Point, outward: Point }

// How far a point is beyond the edge. It's negative on the inner side.
pub fn Edge.gap_to(self, place: Point) -> F64 { (place - @at).dot(@outward) }

pub fn Edge.inward(self) -> Point { -@outward }

// The parallel edge that's `gap` further out.
pub fn Edge.moved_out(self, gap: F64) -> Edge { Edge { ..self, at: @at + @outward * gap } }

// Whichever of the two directions along the edge is closer to `course`.
pub fn Edge.along(self, course: Point) -> Point {
  tangent = @outward.perpendicular()
  if tangent.dot(course) < 0.0 { -tangent } else { tangent }
}

// The point on the edge's line that's nearest to `place`.
pub fn Edge.foot_of(self, place: Point) -> Point { place - @outward * @gap_to(place) }
