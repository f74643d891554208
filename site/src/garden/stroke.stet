// One pull of the rake, from when the hand comes down until it lifts.
//
// The hand leads a point called the aim, which eases onto the lane of a guide, or back to the hand
// when there's none. The rake's head trails after the aim, unless it's sweeping round something.
import ./approach { Approach }
import ./fitting { Fitting }
import ./garden { Garden }
import ./grid { Point, distance }
import ./guides { Guide, Lane }
import ./hand { Hand }
import ./lanes { Outlook, lanes_in_sight }
import ./rake { Head, Pose, Rake, touches_no_stone }
import ./ranking { sweep_for }
import ./sweep { Sweep }
import ./terrain { Terrain }
import ./towed_rake { TowedRake }
import ./towing { leash }

// For each cell that the hand moves, the aim closes this much of the gap to where it belongs.
const easing = 0.07

// The most steps that the head takes for each of the hand's, when it has fallen behind.
const hurry = 12

// On a detour it takes only this many, so that it's seen to sweep round and doesn't jump. It takes
// more if it has been left far behind.
const detour_hurry = 3

// When the hand lifts, it takes enough to make up for having hung back.
const last_hurry = 60

pub type Stroke {
  number: Int,
  fitting: Fitting,
  hand: Hand,
  aim: Point,
  takes_detours: Bool,
  sweep: Sweep? = none,
  pub readonly lane: Lane? = none,
  // The head that the lane was found for.
  pub readonly lane_head: Head,
  // The lane that was followed for the last step.
  held: Lane? = none,
  // This is none until the hand has shown which way it's going.
  towed: TowedRake? = none,
  pub readonly is_stuck: Bool = false,
}
  // The rake never has a lane that the hand has clearly pulled away from.
  claim if @lane is some(lane) { lane.distance_to(@hand.at) <= 24.0 }
  // The rake that's shown and rakes is the one that's steered clear of shores.
  claim if @towed is some(towed) { towed.rake.head == @fitting.head }

pub fn Stroke.new(
  number: Int,
  head: Head,
  take terrain: Terrain,
  hand: Point,
  takes_detours: Bool = true,
) -> Stroke {
  Stroke {
    number,
    fitting: Fitting(head, terrain),
    lane_head: head,
    hand: Hand(hand),
    aim: hand,
    takes_detours,
  }
}

pub fn Stroke.rake(self) -> Rake? { @towed?.rake }

pub fn Stroke.terrain(self) -> read Terrain { @fitting.terrain }

pub fn Stroke.has_dug(self) -> Bool { @towed is some(towed) and towed.has_dug() }

pub fn Stroke.guide(self) -> Guide? { @lane?.guide }

pub fn Stroke.is_going_round(self) -> Bool { @sweep is some(sweep) and sweep.is_begun() }

// Goes on with another head, from where the rake is.
pub fn Stroke.choose_head(edit self, edit garden: Garden, head: Head) {
  claim @fitting.chosen_head() == head and @number == old @number

  // The width that it already has changes nothing.
  claim if head == old @fitting.chosen_head() {
    identical(self, old self) and identical(garden, old garden)
  }

  // The head keeps its middle and its direction.
  claim identical(@rake()?.pose, old @rake()?.pose)

  if head == @fitting.chosen_head() { return }
  @fitting.choose(garden, head)
  @lane = none
  @refit(edit garden)

  // The guide goes on showing while the hand rests.
  if @towed is not none and @held is not none { @find_lane(garden, @hand.course()) }
}

// Moves the hand in a straight line, a cell at a time, so that a quick stroke comes out the same as
// a slow one.
pub fn Stroke.pull(edit self, edit garden: Garden, to: Point, is_guided: Bool = true) {
  claim not distance(@hand.at, to) >= 1.0

  while distance(@hand.at, to) >= 1.0 {
    @lane = none
    stride = @hand.stride_toward(to)
    if stride.is_under_way and @towed is none { @come_down(garden, stride.course, is_guided) }
    @refit(edit garden)
    pose = @towed?.going() else continue
    @look_ahead(pose)
    @steer(garden, stride.step, stride.course, is_guided)
    @tow(edit garden, @pace(pose))
  }
}

// Returns whether the stroke has dug at all.
pub fn Stroke.finish(take self, edit garden: Garden) -> ignorable Bool {
  // The hand has stopped short of the stone, so the rake has no more reason to hang back.
  if @sweep.take() is some(sweep) and not sweep.is_begun() { @tow(edit garden, last_hurry) }

  if @towed is some(towed) { towed.lift(edit garden) }
  @has_dug()
}

// The rake comes down where the hand set out from, and is already in line if there's a guide there.
fn Stroke.come_down(edit self, garden: Garden, course: Point, is_guided: Bool) {
  // Coming down again would be a way to jump a stone.
  proved require @towed is none

  @is_stuck = true
  start = towing.place_to_come_down(@fitting.terrain, @fitting.head, @hand.trail) else return
  @fitting.enter_at(start)
  outlook = Outlook { head: @fitting.head, aim: start, course, held: none }
  first_lane = if is_guided { lane_for(garden, @fitting.terrain, outlook, start) } else { none }
  @held = first_lane
  pose = match first_lane {
    some(lane) => Pose { center: lane.line.foot_of(start), facing: lane.line.along(course) }
    none => Pose { center: start, facing: @first_facing(start, course) }
  }

  @aim = if first_lane is none { @hand.at } else { pose.center }
  @towed = Rake.lower(@fitting.head, pose, garden.tray).map(TowedRake.new)
  @is_stuck = @towed is none
}

// Puts on the head that's awaited, if there's room for it.
fn Stroke.refit(edit self, edit garden: Garden) {
  claim @fitting.chosen_head() == old @fitting.chosen_head()
    and identical(@rake()?.pose, old @rake()?.pose)

  // No new tooth comes down on a stone, or inside a shore that's a wall to the new head.
  claim if @fitting.head != old @fitting.head and @rake() is some(rake) {
    touches_no_stone(rake.head, rake.pose, rake.pose, old garden.tray.stones)
      and towing.keeps_offshore(@fitting.terrain, rake.head, rake.pose.center)
  }

  // For as long as it waits, nothing changes.
  claim if @fitting.awaited is not none {
    identical(self, old self) and identical(garden, old garden)
  }

  awaited = @fitting.awaited else return
  edit towed = @towed else {
    @sweep = none
    return @fitting.put_on(awaited)
  }

  pose = towed.going()
  next = @fitting.ready_at(pose.center) else return
  if not towed.change_head(edit garden, next.head) { return }
  if @sweep is some(sweep) and not sweep.outlasts(@approach(pose), next.head, next.terrain) {
    @sweep = none
  }

  if edit @held is some(held) {
    held.guide = next.terrain.heir_to(held.guide, @fitting.terrain, pose.center)
  }

  @fitting.put_on(next)
  @is_stuck = false
}

// Close in front of a stone, the rake comes down already turned to go round it.
fn Stroke.first_facing(edit self, start: Point, course: Point) -> Point {
  pose = Pose { center: start, facing: course }
  @look_ahead(pose)
  @sweep.map(sweep => sweep.heading(@approach(pose)))
    else towing.turned_aside(@fitting.terrain, @fitting.head, start, course)
}

// Here and below, a pose faces the way that the rake is going.
fn Stroke.approach(self, pose: Pose) -> Approach {
  Approach {
    head: @fitting.head,
    pose,
    hand: @hand.at,
    course: @hand.course(),
    line: @hand.line(),
    held: @held?.guide,
  }
}

fn Stroke.look_ahead(edit self, pose: Pose) {
  if @takes_detours {
    @sweep = sweep_for(@fitting.terrain, @approach(pose), @sweep.take())
  }
}

fn Stroke.pace(self, pose: Pose) -> Int {
  if @sweep is some(sweep) and sweep.is_begun() {
    return (sweep.lag(@approach(pose)) / leash).to_int_clamped(detour_hurry, hurry)
  }

  hurry
}

fn lane_for(garden: Garden, terrain: Terrain, outlook: Outlook, hand: Point) -> Lane? {
  guides.choose(lanes_in_sight(garden, terrain, outlook), outlook.aim, hand, outlook.held)
}

// A rake that's waiting to widen takes a lane of the wider one's, which leads it out to where
// there's room. If there's none, it keeps to its own.
fn Stroke.find_lane(edit self, garden: Garden, course: Point) {
  outlook = Outlook { head: @fitting.chosen_head(), aim: @aim, course, held: @held }
  @lane_head = outlook.head
  @lane = lane_for(garden, @fitting.terrain, outlook, @hand.at)
  if @lane is none and @fitting.awaited is not none {
    @lane_head = @fitting.head
    @lane = lane_for(garden, @fitting.terrain, Outlook { ..outlook, head: @fitting.head }, @hand.at)
  }
}

fn Stroke.steer(edit self, garden: Garden, step: Point, course: Point, is_guided: Bool) {
  // Except on a detour, the lane is chosen from all those in sight, by where the aim and the hand
  // really are. They're for the head that's in the sand, or for one that's awaited.
  claim if is_guided and not old @is_going_round() {
    seen = Outlook { head: @lane_head, aim: old @aim, course, held: old @held }
    (@lane_head == old @fitting.head or @lane_head == old @fitting.awaited?.head)
      and if lanes_in_sight(garden, old @fitting.terrain, seen) returns offered {
        identical(@lane, guides.choose(offered, old @aim, @hand.at, old @held))
      }
  }

  if is_guided and not @is_going_round() { @find_lane(garden, course) } else { @lane = none }
  @held = @lane
  if @lane is some(lane) {
    // Along the lane, the aim keeps up with the hand. Across it, only the lane counts.
    along = lane.line.along(course)
    @aim += along * (@hand.at - @aim).dot(along).clamp(-2.0, 2.0)
    @aim = @aim.mix(lane.line.foot_of(@aim), easing)
  } else {
    @aim = (@aim + step).mix(@hand.at, easing)
  }
}

fn Stroke.tow(edit self, edit garden: Garden, most_steps: Int) {
  @is_stuck = false
  for _ in 0..most_steps {
    aim = @next_aim(@towed?.going() else return) else return

    // Only the hand turns the rake back. A sweep that has to double back pivots it.
    pivots = @is_going_round()
    edit towed = @towed else return
    @is_stuck = not towed.step_toward(edit garden, @fitting.terrain, aim, pivots, @number)
    if @is_stuck { return }

    // Once the rake is out of an island, a way round its stones might lead back inside.
    if @fitting.come_out_at(towed.rake.pose.center) { @sweep = none }
  }
}

// The point to draw the head toward for its next step, or none if it should wait for the hand.
fn Stroke.next_aim(self, pose: Pose) -> Point? {
  if @sweep is some(sweep) {
    return sweep.next_aim(@fitting.approach_on(sweep, @approach(pose)))
  }

  if distance(pose.center, @aim) <= leash { return none }
  aim = match @lane?.shape {
    some(:coast(shore, _)) => lanes.aim_along(shore, pose, @aim)
    else => @aim
  }

  if @takes_detours and @approach(pose).should_wait(@fitting.terrain, aim) { return none }
  aim
}
