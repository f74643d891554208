// Everything in the garden, and the changes that take no rake.
import ./bedding { Refusal }
import ./edge { Edge }
import ./furrows { Furrows }
import ./grid { Area, Point, whole_tray }
import ./patches { Patches }
import ./plow { plow }
import ./rake { Head, Pose }
import ./slump { slump }
import ./stone { Stone }
import ./tray { Tray }

pub type Garden {
  pub readonly tray: Tray,
  pub readonly furrows: Furrows,
  // Where the sand may be too steep, and where it has changed since `drain_changes` was last
  // called.
  restless: Patches,
  changed: Patches,
}

pub fn Garden.new() -> Garden {
  Garden { tray: Tray(), furrows: Furrows(), restless: Patches(), changed: Patches() }
}

// The margin takes in the neighbors of the cells that changed, whose slopes have changed too.
fn Garden.disturb(edit self, area: Area) {
  @restless.mark(area.grown(2))
  @changed.mark(area.grown(1))
}

pub fn Garden.drain_changes(edit self) -> List<Area> { @changed.drain() }

pub fn Garden.mark_all_changed(edit self) { @changed.mark(whole_tray) }

pub fn Garden.is_at_rest(self) -> Bool { @restless.is_empty() }

// Lets steep sand slide for a moment.
pub fn Garden.settle(edit self) {
  for area in @restless.drain() {
    if slump(edit @tray, area) { @disturb(area) }
  }
}

pub fn Garden.settle_fully(edit self) {
  while not @is_at_rest() { @settle() }
}

pub fn Garden.stone_at(self, place: Point) -> Int? {
  @tray.stones.find_where(stone => stone.gap_to(place) <= 0.0)
}

// Returns the reason, if the stone can't go there.
pub fn Garden.set_stone(edit self, wanted: Stone) -> Refusal? {
  stone = bedding.fitted(wanted, wanted.center)
  if bedding.objection(@tray, stone) is some(refusal) { return refusal }

  bedding.set_down(edit @tray, stone)
  @disturb(bedding.bank_area(stone))
  @forget_faded_furrows()
  none
}

pub fn Garden.lift_stone(edit self, index: Int) -> Stone {
  stone = bedding.lift(edit @tray, index)
  @disturb(bedding.bank_area(stone))
  @forget_faded_furrows()
  stone
}

// The nearest edge of each thing that the rake has to go round, if it may be within `range`.
pub fn Garden.obstacles_near(self, place: Point, range: F64) -> List<Edge> {
  @tray.stones
    .filter(stone => grid.distance(stone.center, place) < stone.reach() + range)
    .map(stone => stone.edge_nearest(place))
}

pub fn Garden.drag_teeth(edit self, head: Head, from: Pose, to: Pose) {
  @disturb(plow(edit @tray, head, from, to))
}

pub fn Garden.record_furrows(edit self, stroke: Int, head: Head, pose: Pose) {
  @furrows.record(stroke, head, pose)
}

pub fn Garden.forget_faded_furrows(edit self) { @furrows.forget_faded(@tray) }
