// A garden with a hand in it. This turns presses and movements into changes to the garden.
import ./garden/fence { Fence }
import ./garden/garden { Garden, Refusal }
import ./garden/grid { Area, Point, distance, is_on_sand, point }
import ./garden/guides { Guide }
import ./garden/stone { Stone }
import ./garden/stroke { Stroke }
import ./tools { Kit }

// A hand that has moved less than this since it pressed has only clicked.
const click_distance = 4.0

// A gust crosses this many cells in a second.
const gust_speed = 256.0

// What the hand is in the middle of. A stone that's only being gripped hasn't left the sand yet.
pub type Gesture =
  | idle
  | raking(Stroke)
  | gripping(index: Int, at: Point)
  | carrying(stone: Stone, grip: Point)
  | fencing(from: Point, to: Point)

pub type Play {
  pub readonly garden: Garden,
  // This is none while the hand is away from the tray.
  pub readonly hand: Point? = none,
  // The way that the hand has lately been going.
  pub readonly course: Point = point(1.0, 0.0),
  pub readonly gesture: Gesture = :idle,
  pub readonly breeze_seconds: F64 = 0.0,
  // The garden as it was when the gesture began.
  before: Garden? = none,
  gestures_made: Int = 0,
  next_seed: u16,
}

pub fn Play.new(take garden: Garden, seed: u16) -> Play { Play { garden, next_seed: seed } }

pub fn Play.is_pressing(self) -> Bool { @gesture is not :idle }

pub fn Play.guide(self) -> Guide? {
  if @gesture is :raking(stroke) { stroke.guide() } else { none }
}

pub fn Play.is_stuck(self) -> Bool { @gesture is :raking(stroke) and stroke.is_stuck }

// The stone that a press on open sand would bring.
pub fn Play.next_stone(self, kit: Kit, center: Point) -> Stone {
  Stone { center, radius: kit.stone_size.radius, seed: @next_seed }
}

pub fn Play.press(edit self, kit: Kit, place: Point) {
  if @is_pressing() { return }
  @hand = place
  @before = @garden
  @gestures_made += 1
  @gesture = match kit.tool {
    :rake => :raking(Stroke(@gestures_made, kit.head, place))
    :stone => @reach_for_stone(kit, place)
    :fence => :fencing(place, place)
  }
}

fn Play.reach_for_stone(edit self, kit: Kit, place: Point) -> Gesture {
  if @garden.stone_at(place) is some(index) { return :gripping(index, place) }
  stone = @next_stone(kit, place)
  @next_seed = @next_seed +% 1
  :carrying(stone, point(0.0, 0.0))
}

pub fn Play.move_to(edit self, kit: Kit, place: Point) {
  if @hand is some(hand) {
    @course = (@course * 20.0 + place - hand).normalize() else @course
  }

  @hand = place
  match edit @gesture {
    :raking(stroke) => stroke.pull(edit @garden, place, is_guided: kit.is_guided)
    :gripping(index, at) if distance(at, place) > click_distance => {
      stone = @garden.lift_stone(index)
      @gesture = :carrying(Stone { ..stone, center: stone.center + place - at }, stone.center - at)
    }
    :carrying(stone, grip) => stone.center = place + grip
    :fencing(_, to) => to = place
    :idle | :gripping(_, _) => {}
  }
}

// Finishes the gesture. If that can't be done, the garden goes back to how it was.
pub fn Play.release(edit self) -> Refusal? {
  refusal = match replace(edit @gesture, :idle) {
    // A stone that's dropped off the sand is put away.
    :carrying(stone, grip) if is_on_sand(stone.center - grip) => @garden.set_stone(stone)
    :fencing(from, to) => @finish_fence(from, to)
    else => none
  }

  if refusal is not none { @go_back() }
  @before = none
  @garden.forget_faded_furrows()
  refusal
}

fn Play.finish_fence(edit self, from: Point, to: Point) -> Refusal? {
  if distance(from, to) <= click_distance and @garden.fence_at(from) is some(index) {
    @garden.pull_up_fence(index)
    return none
  }

  @garden.plant_fence(Fence.between(from, to))
}

// Ends a gesture that the person didn't finish. Furrows stay, but nothing is moved or planted.
pub fn Play.interrupt(edit self) {
  if @gesture is :carrying(_, _) | :fencing(_, _) {
    @gesture = :idle
    @go_back()
  }

  _ = @release()
}

fn Play.go_back(edit self) {
  @garden = @before.take() else return
  @garden.mark_all_changed()
}

pub fn Play.withdraw_hand(edit self) {
  if not @is_pressing() { @hand = none }
}

pub fn Play.blow(edit self, seconds: F64) {
  gone = (@breeze_seconds * gust_speed).to_int_clamped()
  @breeze_seconds += seconds
  @garden.blow((@breeze_seconds * gust_speed).to_int_clamped() - gone)
}

// Lets the sand slide, and returns where it has changed since the last frame.
pub fn Play.advance(edit self) -> List<Area> {
  @garden.settle()
  @garden.drain_changes()
}
