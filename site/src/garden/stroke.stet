// One pull of the rake, from when the hand comes down until it lifts.
//
// For each cell that the hand moves, the stroke looks ahead for anything to sweep round, steers,
// and tows the rake. The rake's head trails after the steering's aim, unless it's on a sweep.
import ./approach { Approach }
import ./fitting { Fitting }
import ./garden { Garden }
import ./grid { Point, distance }
import ./guides { Guide, Lane }
import ./hand { Stride }
import ./rake { Head, Pose, Rake, touches_no_stone }
import ./ranking { sweep_for }
import ./steering { Steering }
import ./sweep { Sweep }
import ./terrain { Terrain }
import ./towed_rake { TowedRake }
import ./towing { leash }

// The most steps that the head takes for each of the hand's, when it has fallen behind.
const hurry = 12

// On a sweep it takes only this many, so that it's seen to go round and doesn't jump. It takes
// more if it has been left far behind.
const sweep_hurry = 3

// When the hand lifts, it takes enough to make up for having hung back.
const last_hurry = 60

pub type Stroke {
  // Its furrows are known by this.
  number: Int,
  steering: Steering,
  fitting: Fitting,
  // This is none until the hand has shown which way it's going.
  towed: TowedRake? = none,
  // Without sweeps, the rake neither goes round things nor hangs back from them.
  takes_sweeps: Bool,
  sweep: Sweep? = none,
  pub readonly is_stuck: Bool = false,
}
  // The rake that's shown and rakes is the one that's steered clear of shores.
  claim if @towed is some(towed) { towed.rake.head == @fitting.head }

pub fn Stroke.new(
  number: Int,
  head: Head,
  take terrain: Terrain,
  hand: Point,
  takes_sweeps: Bool = true,
) -> Stroke {
  Stroke { number, steering: Steering(hand), fitting: Fitting(head, terrain), takes_sweeps }
}

pub fn Stroke.rake(self) -> Rake? { @towed?.rake }

pub fn Stroke.terrain(self) -> read Terrain { @fitting.terrain }

pub fn Stroke.has_dug(self) -> Bool { @towed is some(towed) and towed.has_dug() }

pub fn Stroke.lane(self) -> read Lane? { @steering.lane }

pub fn Stroke.guide(self) -> Guide? { @lane()?.guide }

pub fn Stroke.is_going_round(self) -> Bool { @sweep is some(sweep) and sweep.is_begun() }

// Goes on with another head, from where the rake is.
pub fn Stroke.choose_head(edit self, edit garden: Garden, head: Head) {
  claim @fitting.chosen_head() == head and @number == old @number

  // The width that it already has changes nothing.
  claim if head == old @fitting.chosen_head() {
    identical(self, old self) and identical(garden, old garden)
  }

  // The head keeps its middle and its direction.
  claim identical(@rake()?.pose, old @rake()?.pose)

  if head == @fitting.chosen_head() { return }
  @fitting.choose(garden, head)
  @refit(edit garden)
  if @towed is not none { @steering.look_again(garden, @fitting) }
}

// Moves the hand in a straight line, a cell at a time, so that a quick stroke comes out the same as
// a slow one.
pub fn Stroke.pull(edit self, edit garden: Garden, to: Point, is_guided: Bool = true) {
  claim not distance(@steering.hand.at, to) >= 1.0

  while distance(@steering.hand.at, to) >= 1.0 {
    stride = @steering.move_hand(to)
    if stride.is_under_way and @towed is none { @come_down(garden, stride.course, is_guided) }
    @refit(edit garden)
    pose = @towed?.going() else continue
    @look_ahead(pose)
    @steer(garden, stride, is_guided)
    @tow(edit garden, @pace(pose))
  }
}

// Returns whether the stroke has dug at all.
pub fn Stroke.finish(take self, edit garden: Garden) -> ignorable Bool {
  // The hand has stopped short of the stone, the island or the fence, so the rake has no more
  // reason to hang back.
  if @sweep.take() is some(sweep) and not sweep.is_begun() { @tow(edit garden, last_hurry) }

  if @towed is some(towed) { towed.lift(edit garden) }
  @has_dug()
}

// The rake comes down where the hand set out from, and is already in line if there's a guide there.
fn Stroke.come_down(edit self, garden: Garden, course: Point, is_guided: Bool) {
  // Coming down again would be a way to jump a stone.
  proved require @towed is none

  @is_stuck = true
  wanted = @steering.hand.trail
  start = towing.place_to_come_down(@fitting.terrain, @fitting.head, wanted) else return
  @fitting.enter_at(start)
  pose = @steering.set_out(garden, @fitting, start, course, is_guided)
    else Pose { center: start, facing: @first_facing(start, course) }
  @towed = Rake.lower(@fitting.head, pose, garden.tray).map(TowedRake.new)
  @is_stuck = @towed is none
}

// Puts on the head that's awaited, if there's room for it.
fn Stroke.refit(edit self, edit garden: Garden) {
  claim @fitting.chosen_head() == old @fitting.chosen_head()
    and identical(@rake()?.pose, old @rake()?.pose)

  // No new tooth comes down on a stone, or inside a shore that's a wall to the new head.
  claim if @fitting.head != old @fitting.head and @rake() is some(rake) {
    touches_no_stone(rake.head, rake.pose, rake.pose, old garden.tray.stones)
      and towing.keeps_offshore(@fitting.terrain, rake.head, rake.pose.center)
  }

  // For as long as it waits, nothing changes.
  claim if @fitting.awaited is not none {
    identical(self, old self) and identical(garden, old garden)
  }

  awaited = @fitting.awaited else return
  edit towed = @towed else {
    @sweep = none
    return @fitting.put_on(awaited)
  }

  place = towed.rake.pose.center
  next = @fitting.ready_at(place) else return
  approach = @steering.approach(@fitting.head, towed.going())
  if not towed.change_head(edit garden, next.head) { return }
  if @sweep is some(sweep) and not sweep.outlasts(approach, next.head, next.terrain) {
    @sweep = none
  }

  @steering.hand_over(@fitting.terrain, next.terrain, place)
  @fitting.put_on(next)
  @is_stuck = false
}

// Close in front of something, the rake comes down already turned to go round it.
fn Stroke.first_facing(edit self, start: Point, course: Point) -> Point {
  pose = Pose { center: start, facing: course }
  @look_ahead(pose)
  @sweep.map(sweep => sweep.heading(@approach(pose)))
    else towing.turned_aside(@fitting.terrain, @fitting.head, start, course)
}

// Here and below, a pose faces the way that the rake is going.
fn Stroke.approach(self, pose: Pose) -> Approach { @steering.approach(@fitting.head, pose) }

fn Stroke.look_ahead(edit self, pose: Pose) {
  if @takes_sweeps {
    @sweep = sweep_for(@fitting.terrain, @approach(pose), @sweep.take())
  }
}

fn Stroke.steer(edit self, garden: Garden, stride: Stride, is_guided: Bool) {
  // Only a sweep keeps the rake from its guides.
  claim if is_guided and not old @is_going_round() {
    @steering.has_chosen_from_all(old @steering, garden, old @fitting, stride.course)
  }

  @steering.steer(garden, @fitting, stride, is_guided and not @is_going_round())
}

fn Stroke.pace(self, pose: Pose) -> Int {
  if @sweep is some(sweep) and sweep.is_begun() {
    return (sweep.lag(@approach(pose)) / leash).to_int_clamped(sweep_hurry, hurry)
  }

  hurry
}

fn Stroke.tow(edit self, edit garden: Garden, most_steps: Int) {
  @is_stuck = false
  for _ in 0..most_steps {
    pose = @towed?.going() else return
    aim = @next_aim(pose) else return

    // Only the hand turns the rake back. A sweep that has to double back pivots it.
    pivots = @is_going_round()
    edit towed = @towed else return
    @is_stuck = not towed.step_toward(edit garden, @fitting.terrain, aim, pivots, @number)
    if @is_stuck { return }

    // Once the rake is out of an island, a way round its stones might lead back inside.
    if @fitting.come_out_at(towed.rake.pose.center) { @sweep = none }
  }
}

// The point to draw the head toward for its next step, or none if it should wait for the hand.
fn Stroke.next_aim(self, pose: Pose) -> Point? {
  if @sweep is some(sweep) {
    return sweep.next_aim(@fitting.approach_on(sweep, @approach(pose)))
  }

  aim = try @steering.next_aim(pose)
  if @takes_sweeps and @approach(pose).should_wait(@fitting.terrain, aim) { return none }
  aim
}
