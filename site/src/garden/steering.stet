// Turns the hand's movements into the point that the rake trails after, which is called the aim.
// The aim eases onto the lane of a guide, or back to the hand when there's none.
import ./approach { Approach }
import ./fitting { Fitting }
import ./garden { Garden }
import ./grid { Point, distance }
import ./guides { Lane, choose }
import ./hand { Hand, Stride }
import ./lanes { Outlook, aim_along, lanes_in_sight }
import ./rake { Head, Pose }
import ./terrain { Terrain }
import ./towing { leash }

// For each cell that the hand moves, the aim closes this much of the gap to where it belongs.
const easing = 0.07

pub type Steering {
  pub readonly hand: Hand,
  aim: Point,
  // The lane for where the hand is now.
  pub readonly lane: Lane? = none,
  // The lane that was followed for the last step, which is harder to lose than another is to catch.
  held: Lane? = none,
}
  // The rake never has a lane that the hand has clearly pulled away from.
  claim if @lane is some(lane) { lane.distance_to(@hand.at) <= 24.0 }

pub fn Steering.new(hand: Point) -> Steering { Steering { hand: Hand(hand), aim: hand } }

// The hand may now be too far from the lane, so there's none until `steer` has chosen again.
pub fn Steering.move_hand(edit self, toward: Point) -> Stride {
  @lane = none
  @hand.stride_toward(toward)
}

// The pose for a rake that comes down at `start` already in line, if there's a guide there.
pub fn Steering.set_out(
  edit self,
  garden: Garden,
  fitting: Fitting,
  start: Point,
  course: Point,
  is_guided: Bool,
) -> Pose? {
  outlook = Outlook { head: fitting.head, aim: start, course, held: none }
  @held = if is_guided { lane_for(garden, fitting.terrain, outlook, start) } else { none }
  pose =
    @held.map(lane => Pose { center: lane.line.foot_of(start), facing: lane.line.along(course) })
  @aim = pose?.center else @hand.at
  pose
}

// Chooses the lane for a stride that the hand has just taken, and moves the aim on.
pub fn Steering.steer(
  edit self,
  garden: Garden,
  fitting: Fitting,
  stride: Stride,
  is_guided: Bool,
) {
  claim if is_guided {
    @has_chosen_from_all(old self, garden, fitting, stride.course)
  }

  if is_guided { @find_lane(garden, fitting, stride.course) } else { @lane = none }
  @held = @lane
  if @lane is some(lane) {
    // Along the lane, the aim keeps up with the hand. Across it, only the lane counts.
    along = lane.line.along(stride.course)
    @aim += along * (@hand.at - @aim).dot(along).clamp(-2.0, 2.0)
    @aim = @aim.mix(lane.line.foot_of(@aim), easing)
  } else {
    @aim = (@aim + stride.step).mix(@hand.at, easing)
  }
}

// The lane was chosen from all those in sight, by where the aim and the hand really were. They're
// for the head that's in the sand, or for one that's awaited.
pub spec fn Steering.has_chosen_from_all(
  self,
  earlier: Steering,
  garden: Garden,
  fitting: Fitting,
  course: Point,
) -> Bool {
  head = @lane?.head else fitting.head
  seen = Outlook { head, aim: earlier.aim, course, held: earlier.held }
  (head == fitting.head or head == fitting.awaited?.head)
    and if lanes_in_sight(garden, fitting.terrain, seen) returns offered {
      identical(@lane, choose(offered, earlier.aim, @hand.at, earlier.held))
    }
}

// Finds the lane for another width at once, so that its guide goes on showing while the hand rests.
pub fn Steering.look_again(edit self, garden: Garden, fitting: Fitting) {
  if @held is not none { @find_lane(garden, fitting, @hand.course()) }
}

// Another width has other islands, so the guide that's held passes to what takes its place.
pub fn Steering.hand_over(edit self, from: Terrain, to: Terrain, place: Point) {
  if edit @held is some(held) { held.guide = to.heir_to(held.guide, from, place) }
}

// A rake that's waiting to widen takes a lane of the wider one's, which leads it out to where
// there's room. If there's none, it keeps to its own.
fn Steering.find_lane(edit self, garden: Garden, fitting: Fitting, course: Point) {
  outlook = Outlook { head: fitting.chosen_head(), aim: @aim, course, held: @held }
  @lane = lane_for(garden, fitting.terrain, outlook, @hand.at)
  if @lane is none and fitting.awaited is not none {
    @lane = lane_for(garden, fitting.terrain, Outlook { ..outlook, head: fitting.head }, @hand.at)
  }
}

fn lane_for(garden: Garden, terrain: Terrain, outlook: Outlook, hand: Point) -> Lane? {
  choose(lanes_in_sight(garden, terrain, outlook), outlook.aim, hand, outlook.held)
}

// The point to draw the head toward, or none if it's already as close to the aim as it trails.
pub fn Steering.next_aim(self, pose: Pose) -> Point? {
  if distance(pose.center, @aim) <= leash { return none }
  match @lane?.shape {
    some(:coast(shore, _)) => aim_along(shore, pose, @aim)
    else => @aim
  }
}

pub fn Steering.approach(self, head: Head, pose: Pose) -> Approach {
  Approach {
    head,
    pose,
    hand: @hand.at,
    course: @hand.course(),
    line: @hand.line(),
    held: @held?.guide,
  }
}
