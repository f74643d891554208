// The hand that pulls a stroke, and the way that it's going.
import ./grid { Point, distance }

// The hand's course is the direction to it from a point that trails this far behind.
const course_length = 12.0

// The hand's line is found in the same way, over this longer stretch.
const line_length = 60.0

pub type Hand { pub readonly at: Point, pub readonly trail: Point, long_trail: Point }

// One cell of the hand's travel. It's under way if it has gone far enough to show its course.
pub data Stride { step: Point, course: Point, is_under_way: Bool }

pub fn Hand.new(at: Point) -> Hand { Hand { at, trail: at, long_trail: at } }

pub fn Hand.course(self) -> Point { (@at - @trail).normalize_or_zero() }

pub fn Hand.line(self) -> Point { (@at - @long_trail).normalize_or_zero() }

pub fn Hand.stride_toward(edit self, to: Point) -> Stride {
  step = (to - @at).normalize_or_zero()
  @at += step
  if distance(@long_trail, @at) > line_length { @long_trail = @at - @line() * line_length }
  course = @course()
  is_under_way = distance(@trail, @at) > course_length
  if is_under_way { @trail = @at - course * course_length }
  Stride { step, course, is_under_way }
}
