// A garden with a hand in it. This turns presses and movements into changes to the garden.
import extra/undo
import ./garden/breeze { is_sheltered }
import ./garden/fence { Fence }
import ./garden/garden { Garden, Refusal }
import ./garden/gardener { Gardener }
import ./garden/grid { Area, Point, cell_count, distance, is_on_sand, point }
import ./garden/guides { Guide }
import ./garden/patterns
import ./garden/rake { Head }
import ./garden/slump { is_settled }
import ./garden/stone { Stone }
import ./garden/stroke { Stroke }
import ./garden/terrain { Terrain }
import ./ledger { Edition }
import ./tools { Kit }

// A hand that has moved less than this since it pressed has only clicked.
const click_distance = 4.0

// These are in cells a second.
const gust_speed = 384.0
const gardener_speed = 620.0

// Each step keeps a whole copy of the sand.
const undo_steps = 20

// What the hand is in the middle of. A stone that's only being gripped hasn't left the sand yet.
pub type Gesture =
  | idle
  | raking(Stroke)
  | gripping(index: Int, at: Point)
  | carrying(stone: Stone, grip: Point)
  | fencing(from: Point, to: Point)
  | smoothing(last: Point, has_moved_sand: Bool)
  | watching(Gardener)

type Outcome = unchanged | changed | refused(Refusal)

pub type Play {
  pub readonly garden: Garden,
  // This is none while the hand is away from the tray.
  pub readonly hand: Point? = none,
  // The way that the hand has lately been going.
  pub readonly course: Point = point(1.0, 0.0),
  pub readonly gesture: Gesture = :idle,
  pub readonly breeze_seconds: F64 = 0.0,
  // How many changes the person has finished. Undoing one is another.
  pub readonly changes: Int = 0,
  // The garden as it was when the gesture began.
  before: Garden? = none,
  history: undo.History<Garden> = undo.History<Garden>.new(max_steps: undo_steps),
  next_seed: u16,
}

pub fn Play.new(take garden: Garden, seed: u16) -> Play { Play { garden, next_seed: seed } }

// The gardener's work here is part of the scenery, so it isn't a step to undo.
pub fn Play.tended_by(take gardener: Gardener, take garden: Garden, seed: u16) -> Play {
  Play { garden, gesture: :watching(gardener), next_seed: seed }
}

pub fn Play.is_pressing(self) -> Bool { not (@gesture is :idle | :watching(_)) }

pub fn Play.is_watching(self) -> Bool { @gesture is :watching(_) }

pub fn Play.guide(self) -> Guide? {
  if @gesture is :raking(stroke) { stroke.guide() } else { none }
}

// A rake that has been pulled up to the rim has only reached the end of its line.
pub fn Play.is_stuck(self) -> Bool {
  @gesture is :raking(stroke) and stroke.is_stuck and @hand is some(hand) and is_on_sand(hand)
}

// The stone that a press on open sand would bring.
pub fn Play.next_stone(self, kit: Kit, center: Point) -> Stone {
  Stone { center, radius: kit.stone_size.radius, seed: @next_seed }
}

pub fn Play.press(edit self, kit: Kit, place: Point) {
  @interrupt()
  @hand = place
  @before = @garden
  @gesture = match kit.tool {
    :rake =>
      :raking(Stroke(@garden.number_a_stroke(), kit.head, Terrain.of(@garden, kit.head), place))
    :stone => @reach_for_stone(kit, place)
    :fence => :fencing(place, place)
    :trowel => :smoothing(place, false)
  }

  @move_to(kit, place)
}

fn Play.reach_for_stone(edit self, kit: Kit, place: Point) -> Gesture {
  if @garden.stone_at(place) is some(index) { return :gripping(index, place) }
  stone = @next_stone(kit, place)
  @next_seed = @next_seed +% 1
  :carrying(stone, point(0.0, 0.0))
}

pub fn Play.move_to(edit self, kit: Kit, place: Point) {
  if @hand is some(hand) {
    @course = (@course * 20.0 + place - hand).normalize() else @course
  }

  @hand = place
  match edit @gesture {
    :raking(stroke) => stroke.pull(edit @garden, place, is_guided: kit.is_guided)
    :gripping(index, at) if distance(at, place) > click_distance => {
      stone = @garden.lift_stone(index)
      @gesture = :carrying(Stone { ..stone, center: stone.center + place - at }, stone.center - at)
    }
    :carrying(stone, grip) => stone.center = place + grip
    :fencing(_, to) => to = place
    :smoothing(last, has_moved_sand) => {
      if @garden.smooth(last, place) { has_moved_sand = true }
      last = place
    }
    :idle | :gripping(_, _) | :watching(_) => {}
  }
}

// Only a stroke of the person's own takes the new head. The gardener keeps to its rakes.
pub fn Play.choose_head(edit self, head: Head) {
  // Choosing a width is no step to undo, and doesn't end the stroke or move the start of its step.
  claim identical(@history, old @history) and identical(@before, old @before)
  claim if old @gesture is :raking(_) { @gesture is :raking(_) } else { identical(self, old self) }

  if edit @gesture is :raking(stroke) { stroke.choose_head(edit @garden, head) }
}

// Finishes the gesture. If that can't be done, the garden goes back to how it was.
pub fn Play.release(edit self) -> Refusal? {
  outcome = @finish(replace(edit @gesture, :idle))
  before = try @before.take()
  match outcome {
    :unchanged => {}
    :changed => @record_step(before)
    :refused(refusal) => {
      @show(before)
      return refusal
    }
  }

  none
}

// A step that changed nothing would push out an older one, and throw away what could be redone.
fn Play.record_step(edit self, take before: Garden) {
  if before.fences == @garden.fences and before.tray == @garden.tray { return }
  @history.record(before)
  @changes += 1
}

fn Play.finish(edit self, take gesture: Gesture) -> Outcome {
  match take gesture {
    :raking(stroke) => if stroke.finish(edit @garden) { :changed } else { :unchanged }
    :smoothing(_, true) | :watching(_) => :changed
    :carrying(stone, grip) if is_on_sand(stone.center - grip) =>
      outcome_of(@garden.set_stone(stone))

    // A stone that's dropped off the sand is put away.
    :carrying(_, _) if @before?.tray.stones != @garden.tray.stones => :changed
    :fencing(from, to) => @finish_fence(from, to)
    else => :unchanged
  }
}

fn Play.finish_fence(edit self, from: Point, to: Point) -> Outcome {
  if distance(from, to) <= click_distance and @garden.fence_at(from) is some(index) {
    @garden.pull_up_fence(index)
    return :changed
  }

  outcome_of(@garden.plant_fence(Fence.between(from, to)))
}

fn outcome_of(refusal: Refusal?) -> Outcome { refusal.map(Outcome.refused) else :changed }

// Ends a gesture that the person didn't finish. Furrows stay, but nothing is moved or planted.
pub fn Play.interrupt(edit self) {
  if @gesture is :carrying(_, _) | :fencing(_, _) and @before.take() is some(before) {
    @gesture = :idle
    @show(before)
  }

  _ = @release()
}

fn Play.show(edit self, take garden: Garden) {
  @garden = garden
  @garden.mark_all_changed()
}

// Puts another garden in place of this one, as a step that can be undone.
pub fn Play.start_over(edit self, keeps_things: Bool) {
  @interrupt()
  before = copy @garden
  @show(if keeps_things { @garden.leveled() } else { Garden() })
  @record_step(before)
}

// Has the gardener rake the whole tray. Any press stops that.
pub fn Play.call_gardener(edit self, variation: Int) {
  @interrupt()
  @before = @garden
  @gesture = :watching(Gardener(patterns.whole_pattern(@garden, variation), gardener_speed))
}

pub fn Play.can_undo(self) -> Bool { @history.can_undo() or @before is not none }

pub fn Play.can_redo(self) -> Bool { @history.can_redo() and @before is none }

// The garden without the gesture that's half done, if there is one.
pub fn Play.finished_garden(self) -> read Garden {
  if @before is some(before) { before } else { @garden }
}

// A play knows nothing of the light, so the caller says how many times that has moved.
pub fn Play.edition(self, lights: Int) -> Edition {
  garden = @finished_garden()
  Edition { changes: @changes, lights, gusts: garden.gusts, slides: garden.slides }
}

// Whether leaving now would lose something that the person has begun.
pub fn Play.is_midway(self) -> Bool {
  match @gesture {
    :idle | :gripping(_, _) => false
    :raking(stroke) => stroke.has_dug()
    :fencing(from, to) => from != to
    :carrying(_, _) | :smoothing(_, _) => true
    :watching(_) => @before is not none
  }
}

// In the middle of a gesture, this takes back just that gesture.
pub fn Play.undo(edit self) {
  if @before.take() is some(before) {
    @gesture = :idle
    @show(before)
  } else if @history.undo(edit @garden) {
    @garden.mark_all_changed()
    @changes += 1
  }
}

pub fn Play.redo(edit self) {
  if @can_redo() and @history.redo(edit @garden) {
    @garden.mark_all_changed()
    @changes += 1
  }
}

pub fn Play.withdraw_hand(edit self) {
  if not @is_pressing() { @hand = none }
}

pub fn Play.blow(edit self, seconds: F64) {
  // The breeze can't touch the sand behind a fence, and it leaves settled sand settled.
  claim every cell in 0..cell_count {
    if is_sheltered(old @garden.fences, cell) {
      @garden.tray.grains[cell] == old @garden.tray.grains[cell]
    }
  }

  claim if is_settled(old @garden.tray) { is_settled(@garden.tray) }

  gone = (@breeze_seconds * gust_speed).to_int_clamped()
  @breeze_seconds += seconds
  @garden.blow((@breeze_seconds * gust_speed).to_int_clamped() - gone)
}

// Lets time pass, and returns where the sand has changed since the last frame.
pub fn Play.advance(edit self, seconds: F64) -> List<Area> {
  // Settled sand doesn't move by itself.
  claim if is_settled(old @garden.tray) and not old @is_watching() {
    identical(@garden.tray, old @garden.tray)
  }

  if edit @gesture is :watching(gardener) {
    gardener.work(edit @garden, seconds)
    if gardener.is_done() { @interrupt() }
  }

  @garden.settle()
  @garden.drain_changes()
}
