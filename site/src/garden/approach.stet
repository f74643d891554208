// How a rake and its hand stand to a stone, and whether the stone is in their way.
import ./grid { Point }
import ./guides { Guide }
import ./lanes { standoff }
import ./rake { Head, Pose }
import ./stone { Stone }
import ./terrain { Terrain }
import ./towing { leash, room_needed }

// `pose` faces the way that the rake is going, and `course` is the way that the hand is. `line` is
// the hand's way over a longer stretch, so that a shaky hand hardly moves it.
pub data Approach { head: Head, pose: Pose, hand: Point, course: Point, line: Point, held: Guide? }

// The middle of the head passes this far from a stone, as it does in a ring.
pub fn Approach.berth(self) -> F64 { @head.half_span() + standoff }

// On a circle this wide, even the inmost tooth goes forward.
pub fn Approach.turning_radius(self) -> F64 { max(@berth(), leash) }

// How near to a stone the head can come, and still swing either way.
pub fn Approach.swinging_room(self) -> F64 {
  claim 37.0 <= result <= 74.0

  @berth() + @turning_radius()
}

// A hand that passes further than this from a stone needs no detour, since the rake glances off.
pub fn Approach.margin(self) -> F64 { @berth() / 2.0 }

// Whether a place is too near a stone for the head to stand there.
pub fn Approach.is_at(self, stone: Stone, place: Point) -> Bool {
  stone.gap_to(place) < room_needed(@head)
}

pub fn Approach.has_reached(self, stone: Stone) -> Bool { stone.gap_to(@hand) < @margin() }

pub fn Approach.toward_hand(self) -> Point { (@hand - @pose.center).normalize_or_zero() }

// How far the hand is ahead of the rake, along its line.
pub fn Approach.lead(self) -> F64 { (@hand - @pose.center).dot(@line) }

// Whether a straight path would come within `margin` of a stone.
pub fn meets(from: Point, course: Point, stone: Stone, margin: F64) -> Bool {
  along = (stone.center - from).dot(course)
  along > 0.0 and stone.gap_to(from + course * along) < margin
}

// `is_awaited` says that the rake is already hanging back from this stone.
pub fn Approach.is_in_the_way(self, stone: Stone, guide: Guide, is_awaited: Bool) -> Bool {
  claim if stone.gap_to(@pose.center) > @swinging_room() { not result }

  if stone.gap_to(@pose.center) > @swinging_room() { return false }

  // The wider margin stops a shaky hand from calling off the wait.
  toward = @toward_hand()
  if is_awaited { return meets(@pose.center, toward, stone, 1.5 * @margin()) }
  if not meets(@pose.center, toward, stone, @margin()) { return false }

  // A ring round one stone may point at another for a while, and still clear it.
  is_ringing_another = @held is some(:stone(_) | :island(_)) and @held != guide and not @has_reached(stone)
  is_head_on = [@pose.facing, @line].all(course => meets(@pose.center, course, stone, @margin()))

  // A hand that has only been leaning on the stone may go on across it.
  near_side = (@pose.center - stone.center).normalize_or_zero()
  deepest_lean = stone.radius * if @held == guide { -0.5 } else { 0.3 }
  is_across = (@hand - stone.center).dot(near_side) < deepest_lean
  (is_head_on and not is_ringing_another) or is_across
}

// Whether a rake that's on no detour should wait, and not turn or push toward `aim`. It should if
// `aim` is at a stone, and the rake is ahead of it or all but straight out from it.
pub fn Approach.should_wait(self, terrain: Terrain, aim: Point) -> Bool {
  toward = (aim - @pose.center).normalize_or_zero()
  is_ahead = toward.dot(@pose.facing) < 0.0 and @course.dot(@pose.facing) > 0.0
  terrain.stones.any(stone => {
    @is_at(stone, aim)
      and stone.gap_to(@pose.center) <= @swinging_room()
      and (is_ahead or stone.edge_nearest(@pose.center).outward.dot(toward) < -0.988)
  })
}
