// The side on which a rake passes something, for someone who's facing along the hand's line.
import ./edge { Edge }
import ./grid { Point }

// The cosine of about 66 degrees. An edge that faces further than that from straight out is on the
// front or the back of a thing, where the head doesn't have to squeeze by.
const least_outwardness = 0.4

// Passing on the right takes the rake counterclockwise round a thing.
pub table Flank | sign: F64 {
  right         | 1.0
  left          | -1.0
}

pub fn Flank.other(self) -> Flank {
  if self == :right { :left } else { :right }
}

// The direction that leads straight out from a line, on this flank.
pub fn Flank.outward(self, line: Point) -> Point { line.perpendicular() * @sign }

// The part of an outline that needs room beside it, for a rake that passes along `line`.
pub fn Flank.edges_of(self, outline: [Edge], line: Point) -> List<Edge> {
  outward = @outward(line)
  outline.filter(edge => edge.outward.dot(outward) > least_outwardness)
}
