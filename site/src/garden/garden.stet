// Everything in the garden. Each change notes where the sand now needs to settle, and to be
// redrawn.
import ./bedding
import ./breeze { is_sheltered }
import ./fence { Fence, shortest_fence }
import ./furrows { Furrows, Mark }
import ./grid { Area, Point, cell_count, height, whole_tray, width }
import ./patches { Patches }
import ./plow { lift_out, plow }
import ./rake { Head, Pose, Rake, touches_no_stone }
import ./slump { is_settled, slump, starts_no_slide }
import ./stone { Stone }
import ./tray { Grains, Tray }
import ./trowel

pub const most_stones = 9
pub const most_fences = 6

// Why a stone or a fence can't be put where it was wanted.
pub type Refusal =
  | too_many_stones
  | too_many_fences
  | stone_in_the_way
  | fence_in_the_way
  | too_short

pub type Garden {
  pub readonly tray: Tray,
  pub readonly furrows: Furrows,
  pub readonly fences: List<Fence> = [],
  // The column that the breeze will reach next. Gust after gust crosses the tray.
  breeze_column: Int = 0,
  strokes_made: Int = 0,
  // How many times the breeze has moved sand, and how many times sand has slid.
  pub readonly gusts: Int = 0,
  pub readonly slides: Int = 0,
  // Where the sand may be too steep, and where it has changed since `drain_changes` was last
  // called.
  restless: Patches,
  changed: Patches,
}
  // The tray takes nine stones and six fences.
  claim @tray.stones.size <= 9 and @fences.size <= 6
  // No stone crowds the rim, another stone or a fence.
  claim every stone in @tray.stones { bedding.is_clear_of_rim(stone) }
  claim bedding.are_apart(@tray.stones)
  claim every fence in @fences {
    every stone in @tray.stones { not fence.touches(stone) }
  }

pub fn Garden.new() -> Garden {
  Garden { tray: Tray(), furrows: Furrows(), restless: Patches(), changed: Patches() }
}

// A garden with just these things in it, or none if they break any of its rules.
pub fn Garden.of(grains: [Grains], stones: [Stone], fences: [Fence], marks: [Mark]) -> Garden? {
  // Nothing is patched up.
  claim if result is some(garden) {
    garden.tray.grains[..] == grains
      and identical(garden.tray.stones[..], stones)
      and identical(garden.fences[..], fences)
  }

  if stones.size > most_stones or fences.size > most_fences { return none }
  if not bedding.could_be_set(stones) or not fences.all(fence => fence.could_be_planted()) {
    return none
  }

  if fences.any(fence => stones.any(stone => fence.touches(stone))) { return none }
  var garden = Garden {
    tray: try Tray.of(grains, stones),
    furrows: try Furrows.of(marks),
    fences,
    strokes_made: marks.map(mark => mark.stroke).max() else 0,
    restless: Patches(),
    changed: Patches(),
  }

  // Some of the sand may have been sliding.
  garden.disturb(whole_tray)
  garden
}

// The margin takes in the neighbors of the cells that changed, whose slopes have changed too.
fn Garden.disturb(edit self, area: Area) {
  @restless.mark(area.grown(2))
  @changed.mark(area.grown(1))
}

pub fn Garden.drain_changes(edit self) -> List<Area> { @changed.drain() }

pub fn Garden.mark_all_changed(edit self) { @changed.mark(whole_tray) }

pub fn Garden.is_at_rest(self) -> Bool { @restless.is_empty() }

// Lets steep sand slide for a moment.
pub fn Garden.settle(edit self) {
  claim if is_settled(old @tray) { identical(@tray, old @tray) }

  for area in @restless.drain() {
    if not slump(edit @tray, area) { continue }
    @disturb(area)
    @slides += 1
  }
}

pub fn Garden.settle_fully(edit self) {
  while not @is_at_rest() { @settle() }
}

pub fn Garden.stone_at(self, place: Point) -> Int? {
  @tray.stones.find_where(stone => stone.gap_to(place) <= 0.0)
}

pub fn Garden.objection_to_stone(self, stone: Stone) -> Refusal? {
  if @tray.stones.size >= most_stones { return :too_many_stones }
  if @tray.stones.any(other => bedding.are_crowded(stone, other)) { return :stone_in_the_way }
  if @fences.any(fence => fence.touches(stone)) { return :fence_in_the_way }
  none
}

// Returns the reason, if the stone can't go there.
pub fn Garden.set_stone(edit self, wanted: Stone) -> Refusal? {
  require wanted.center.is_finite()
  spec placed = bedding.fitted(wanted, wanted.center)
  spec has_room = (every other in old @tray.stones { not bedding.are_crowded(placed, other) })
    and every fence in old @fences { not fence.touches(placed) }
  claim (result is none) == (old @tray.stones.size < 9 and has_room)
  claim if result is none { identical(@tray.stones, old @tray.stones + [placed]) }
  claim if result is not none { identical(self, old self) }

  stone = bedding.fitted(wanted, wanted.center)
  if @objection_to_stone(stone) is some(refusal) { return refusal }

  @bed(stone)
  none
}

fn Garden.bed(edit self, stone: Stone) {
  proved require bedding.is_clear_of_rim(stone) and @objection_to_stone(stone) is none
  claim identical(@tray.stones, old @tray.stones + [stone]) and identical(@fences, old @fences)

  bedding.set_down(edit @tray, stone)
  @disturb(bedding.bank_area(stone))
}

pub fn Garden.lift_stone(edit self, index: Int) -> Stone {
  stone = bedding.lift(edit @tray, index)
  @disturb(bedding.bank_area(stone))
  stone
}

pub fn Garden.objection_to_fence(self, fence: Fence) -> Refusal? {
  if @fences.size >= most_fences { return :too_many_fences }
  if fence.length() < shortest_fence { return :too_short }
  if @tray.stones.any(stone => fence.touches(stone)) { return :stone_in_the_way }
  none
}

// Returns the reason, if the fence can't go there.
pub fn Garden.plant_fence(edit self, fence: Fence) -> Refusal? {
  spec has_room = every stone in old @tray.stones { not fence.touches(stone) }
  claim (result is none)
    == (old @fences.size < 6 and has_room and not fence.length() < shortest_fence)
  claim if result is none { identical(@fences, old @fences + [fence]) }
  claim if result is not none { identical(self, old self) }

  if @objection_to_fence(fence) is some(refusal) { return refusal }
  @fences.push(fence)
  none
}

pub fn Garden.fence_at(self, place: Point) -> Int? {
  // A click finds a fence exactly when one is within ten cells, and never passes over a nearer one.
  claim (result is none) == every fence in @fences { not fence.distance_to(place) < 10.0 }
  claim if result is some(index) {
    0 <= index < @fences.size and every other in @fences {
      not other.distance_to(place) < @fences[index].distance_to(place)
    }
  }

  var nearest: Int? = none, least = 10.0
  for index, fence in @fences {
    invariant every done in 0..index { not @fences[done].distance_to(place) < least }
    invariant if nearest is some(found) {
      0 <= found < index and least == @fences[found].distance_to(place) and least < 10.0
    } else {
      least == 10.0
    }

    gap = fence.distance_to(place)
    if gap < least {
      nearest = index
      least = gap
    }
  }

  nearest
}

pub fn Garden.pull_up_fence(edit self, index: Int) { _ = @fences.remove(index) }

// Moves the gust on by this many columns.
pub fn Garden.blow(edit self, columns: Int) {
  claim every cell in 0..cell_count {
    if is_sheltered(@fences, cell) { @tray.grains[cell] == old @tray.grains[cell] }
  }

  claim starts_no_slide(old @tray, @tray) and identical(@fences, old @fences)

  for _ in 0..columns {
    // A gust sets nothing sliding, so its sand only has to be redrawn.
    if breeze.blow(edit @tray, edit @changed, @fences, @breeze_column) { @gusts += 1 }
    @breeze_column = (@breeze_column + 1) % width
  }
}

// Gives a new stroke the number by which its furrows will be known.
pub fn Garden.number_a_stroke(edit self) -> Int {
  @strokes_made += 1
  @strokes_made
}

// Takes a rake one step through the sand. Returns false if a stone is in the way of any tooth.
pub fn Garden.drag_teeth(edit self, edit rake: Rake, to: Pose) -> Bool {
  claim result == touches_no_stone(rake.head, old rake.pose, to, old @tray.stones)
  claim if result { rake.head == old rake.head and identical(rake.pose, to) }
  claim if not result { identical(rake, old rake) and identical(self, old self) }

  // The sand is plowed along the very step that the rake takes.
  claim result == (plow called)
  claim before plow(_, head, start, end) {
    head == old rake.head and identical(start, old rake.pose) and identical(end, to)
  }

  from = rake.pose
  if not rake.move_to(to, @tray) { return false }
  @disturb(plow(edit @tray, rake.head, from, to))
  true
}

// Lifts all but `staying` teeth in the middle of the head.
pub fn Garden.lift_teeth(edit self, rake: Rake, is_pushed: Bool, staying: Int = 0) {
  @disturb(lift_out(edit @tray, rake.head, rake.pose.turned_if(is_pushed), staying))
}

// Rubs the trowel along a line. Returns whether that moved any sand.
pub fn Garden.smooth(edit self, from: Point, to: Point) -> ignorable Bool {
  var has_moved_sand = false
  presses = (grid.distance(from, to) / 4.0).ceil().to_int_clamped(1, 1000)
  for press in 1..=presses {
    area = trowel.smooth(edit @tray, from.mix(to, F64(press) / F64(presses))) else continue
    @disturb(area)
    has_moved_sand = true
  }

  has_moved_sand
}

// The same stones and fences, in sand that has never been raked.
pub fn Garden.leveled(self) -> Garden {
  claim identical(result.tray.stones, @tray.stones) and identical(result.fences, @fences)

  var garden = Garden { ..Garden(), fences: @fences }
  for done, stone in @tray.stones {
    invariant identical(garden.tray.stones[..], @tray.stones[..done])

    garden.bed(stone)
  }

  garden
}

pub fn Garden.record_furrows(edit self, stroke: Int, head: Head, from: Pose, to: Pose) {
  @furrows.record(stroke, head, from, to)
}
