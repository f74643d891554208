// How a rake and its hand stand to a stone, an island or a fence, and the measures that every sweep
// round one goes by.
import ./edge { Edge }
import ./flank { Flank }
import ./grid { Point, angle_between, direction, distance }
import ./guides { Guide }
import ./lanes { standoff }
import ./rake { Head, Pose }
import ./stone { Stone }
import ./terrain { Terrain }
import ./towing { leash, room_needed }

// The rake doesn't turn back. It swerves by no more than this many radians.
pub const widest_swerve = 1.9

// A hand that draws waves may never have the rake in line behind it. So a sweep also ends when both
// are this far from what it went round.
pub const longest_tail = 120.0

// The cosine of 171 degrees, which is 9 short of straight in toward an edge. Any straighter, and
// sliding along the edge gains too little for `towing.next_pose`, so the rake would count as stuck.
const straight_in = -0.988

// `pose` faces the way that the rake is going, and `course` is the way that the hand is. `line` is
// the hand's way over a longer stretch, so that a shaky hand hardly moves it.
pub data Approach { head: Head, pose: Pose, hand: Point, course: Point, line: Point, held: Guide? }

// The middle of the head passes this far from a thing, as it does in a ring.
pub fn Approach.berth(self) -> F64 { @head.half_span() + standoff }

// On a circle this wide, even the inmost tooth goes forward.
pub fn Approach.turning_radius(self) -> F64 { max(@berth(), leash) }

// How near to a thing the head can come, and still swing either way.
pub fn Approach.swinging_room(self) -> F64 {
  claim 37.0 <= result <= 74.0

  @berth() + @turning_radius()
}

// A rake that's further than this from the hand makes for it, even if it isn't behind it.
pub fn Approach.longest_wait(self) -> F64 { @swinging_room() + leash }

// A hand that passes further than this from a thing needs no sweep, since the rake glances off.
pub fn Approach.margin(self) -> F64 { @berth() / 2.0 }

// Whether a place is too near a stone for the head to stand there.
pub fn Approach.is_at(self, stone: Stone, place: Point) -> Bool {
  stone.gap_to(place) < room_needed(@head)
}

pub fn Approach.has_reached(self, stone: Stone) -> Bool { stone.gap_to(@hand) < @margin() }

pub fn Approach.toward_hand(self) -> Point { (@hand - @pose.center).normalize_or_zero() }

// How far the hand is ahead of the rake, along its line.
pub fn Approach.lead(self) -> F64 { (@hand - @pose.center).dot(@line) }

// Making for this, and not the hand itself, softens the last turn into line.
pub fn Approach.just_past_hand(self) -> Point { @hand + @line * 5.0 }

pub fn Approach.has_turned_from(self, line: Point) -> Bool {
  @line.dot(line) < 0.5 or @course.dot(line) < -0.2
}

pub fn Approach.has_rejoined(self) -> Bool {
  distance(@pose.center, @hand) < leash + 2.0 and @pose.facing.dot(@line) > 0.95
}

// A ring round one thing may point at another for a while, and still clear it.
pub fn Approach.is_ringing_other_than(self, guide: Guide) -> Bool {
  @held is some(:stone(_) | :island(_)) and @held != guide
}

pub fn Approach.turn_to(self, heading: Point) -> F64 { angle_between(@pose.facing, heading) }

// The point to draw the head toward, when it has to turn by `angle`.
pub fn Approach.aim_to_turn(self, angle: F64) -> Point {
  // The first limit puts the head on its turning circle. Anything tighter leaves lumps, so the
  // second only allows that for a swerve that has been left late.
  limit = max(leash / 2.0 / @turning_radius(), angle.abs() - 0.6)
  @pose.center + @pose.facing.rotate(direction(angle.clamp(-limit, limit))) * leash
}

// This is 0 unless the rake has come too close to an outline to swing to `flank` on its turning
// circle.
pub fn Approach.cost_to_swing(self, flank: Flank, outline: [Edge]) -> F64 {
  radius = @turning_radius()
  pivot = @pose.center + @pose.facing.perpendicular() * (flank.sign * radius)
  gaps = outline.map(edge => distance(edge.at, pivot) - radius)
  4.0 * max(room_needed(@head) - (gaps.min() else 0.0), 0.0)
}

// How far to one side of a place the head has to steer, to pass it by `room`.
pub fn clearance(pose: Pose, place: Point, room: F64) -> F64 {
  min(room / distance(place, pose.center), 1.0).asin()
}

// Whether a straight path would come within `margin` of a stone.
pub fn meets(from: Point, course: Point, stone: Stone, margin: F64) -> Bool {
  along = (stone.center - from).dot(course)
  along > 0.0 and stone.gap_to(from + course * along) < margin
}

// `is_awaited` says that the rake is already hanging back from this stone.
pub fn Approach.is_in_the_way(self, stone: Stone, guide: Guide, is_awaited: Bool) -> Bool {
  claim if stone.gap_to(@pose.center) > @swinging_room() { not result }

  if stone.gap_to(@pose.center) > @swinging_room() { return false }

  // The wider margin stops a shaky hand from calling off the wait.
  toward = @toward_hand()
  if is_awaited { return meets(@pose.center, toward, stone, 1.5 * @margin()) }
  if not meets(@pose.center, toward, stone, @margin()) { return false }

  is_ringing_another = @is_ringing_other_than(guide) and not @has_reached(stone)
  is_head_on = [@pose.facing, @line].all(course => meets(@pose.center, course, stone, @margin()))

  // A hand that has only been leaning on the stone may go on across it. The point where it counts
  // as doing so is measured from the center toward the rake, and is further in if the stone is the
  // guide.
  near_side = (@pose.center - stone.center).normalize_or_zero()
  tipping_point = stone.radius * if @held == guide { -0.5 } else { 0.3 }
  is_across = (@hand - stone.center).dot(near_side) < tipping_point
  (is_head_on and not is_ringing_another) or is_across
}

// Whether a rake that's on no sweep should wait, and not turn or push toward `aim`. It should if
// `aim` is at a stone or an island, and the rake is ahead of it or all but straight out from it.
pub fn Approach.should_wait(self, terrain: Terrain, aim: Point) -> Bool {
  toward = (aim - @pose.center).normalize_or_zero()
  is_ahead = toward.dot(@pose.facing) < 0.0 and @course.dot(@pose.facing) > 0.0
  waits_at_stone = terrain.stones.any(stone => {
    @is_at(stone, aim)
      and terrain.stands_alone(stone)
      and stone.gap_to(@pose.center) <= @swinging_room()
      and (is_ahead or stone.edge_nearest(@pose.center).outward.dot(toward) < straight_in)
  })

  // An island may be so thin that the aim has come out on its far side.
  room = room_needed(@head)
  waits_at_stone or terrain.islands.any(island => {
    near = island.shore.edge_nearest(@pose.center)
    is_straight_across = near.outward.dot(toward) < straight_in and near.gap_to(aim) < room
    near.gap_to(@pose.center) <= @swinging_room()
      and (is_straight_across or (is_ahead and island.shore.gap_to(aim) < room))
  })
}
