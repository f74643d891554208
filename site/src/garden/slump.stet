// Sand slides downhill wherever it's steeper than it can stand.
import ./grid { Area, Cell, Column, Row, cell_at, cell_count, height, width }
import ./tray { Grains, Tray, grain_total }

// The most that a cell can stand above its neighbor, in grains. Both come to about 35 degrees.
pub const steepest_side = 45
pub const steepest_corner = 64

// What to add to a cell's number, to get each of the eight round it.
const neighbor_offsets = [-width - 1, -width, -width + 1, -1, 1, width - 1, width, width + 1]

// The most that one cell can stand above another, or none if they aren't neighbors.
fn steepest_between(a: Cell, b: Cell) -> Int? {
  match ((a % width - b % width).abs(), (a / width - b / width).abs()) {
    (0, 1) | (1, 0) => steepest_side
    (1, 1) => steepest_corner
    else => none
  }
}

pub spec fn is_too_steep(tray: Tray, high: Cell, low: Cell) -> Bool {
  steepest = steepest_between(high, low) else return false
  tray.is_open(high) and tray.is_open(low) and tray.grains[high] - tray.grains[low] > steepest
}

pub spec fn is_settled(tray: Tray) -> Bool {
  every high in 0..cell_count {
    every low in 0..cell_count { not is_too_steep(tray, high, low) }
  }
}

pub spec fn starts_no_slide(before: Tray, after: Tray) -> Bool {
  every high in 0..cell_count {
    every low in 0..cell_count {
      if is_too_steep(after, high, low) { is_too_steep(before, high, low) }
    }
  }
}

// Whether a cell could gain this many grains, or lose them, without setting any sand sliding.
pub spec fn can_bear(tray: Tray, cell: Cell, gain: Int) -> Bool {
  every other in 0..cell_count {
    if steepest_between(cell, other) is some(steepest) and tray.is_open(other) {
      drop = tray.grains[cell] + gain - tray.grains[other]
      if gain > 0 { drop <= steepest } else { -drop <= steepest }
    }
  }
}

// Where a cell's gain or loss of a few grains would end up, if it set the sand sliding. A gain
// rolls down to the foot of a steep slope, and a loss is made good from its top.
pub fn end_of_slide(tray: Tray, start: Cell, gain: Int) -> Cell {
  require gain.abs() <= steepest_side
  claim can_bear(tray, result, gain)
  claim if gain > 0 { tray.grains[result] <= tray.grains[start] }
  claim if gain < 0 { tray.grains[result] >= tray.grains[start] }
  claim terminates

  var cell = start
  while upset_neighbor(tray, cell, gain) is some(next) {
    // A gain only ever goes downhill, and a loss uphill.
    invariant if gain > 0 { tray.grains[cell] <= tray.grains[start] }
    invariant if gain < 0 { tray.grains[cell] >= tray.grains[start] }
    decreases if gain > 0 { tray.grains[cell] } else { grain_total - tray.grains[cell] }

    cell = next
  }

  cell
}

// A neighbor that would be left too far below a cell that gains, or too far above one that loses.
fn upset_neighbor(tray: Tray, cell: Cell, gain: Int) -> Cell? {
  claim if result is none { can_bear(tray, cell, gain) }
  claim if result is some(other) {
    drop = tray.grains[cell] + gain - tray.grains[other]
    if gain > 0 { drop > steepest_side } else { -drop > steepest_side }
  }

  level = tray.grains[cell] + gain
  for offset in neighbor_offsets {
    other = cell + offset
    if not 0 <= other < cell_count { continue }
    drop = if gain > 0 { level - tray.grains[other] } else { tray.grains[other] - level }

    // Most slopes are gentle, and this saves asking more about them.
    if drop <= steepest_side or not tray.is_open(other) { continue }
    if steepest_between(cell, other) is some(steepest) and drop > steepest { return other }
  }

  none
}

// Lets a little sand slide down each slope in `area` that's too steep, so a tall heap takes many
// calls to come to rest. Returns whether any sand moved, which it may have to a cell just outside.
pub fn slump(edit tray: Tray, area: Area) -> Bool {
  claim if is_settled(old tray) { identical(tray, old tray) and not result }

  var moved = 0
  for y in area.top..area.bottom {
    for x in area.left..area.right { moved += slide_around(edit tray, x, y) }
  }

  moved > 0
}

// Each pair of neighbors is visited from the one that comes first in the grid.
fn slide_around(edit tray: Tray, x: Column, y: Row) -> Int {
  claim if is_settled(old tray) { identical(tray, old tray) and result == 0 }

  cell = cell_at(x, y)
  var moved = 0
  if x + 1 < width { moved += slide(edit tray, cell, cell + 1, steepest_side) }
  if y + 1 == height { return moved }

  below = cell + width
  moved += slide(edit tray, cell, below, steepest_side)
  if x > 0 { moved += slide(edit tray, cell, below - 1, steepest_corner) }
  if x + 1 < width { moved += slide(edit tray, cell, below + 1, steepest_corner) }
  moved
}

fn slide(edit tray: Tray, a: Cell, b: Cell, steepest: Grains) -> Grains {
  proved require steepest_between(a, b) == steepest
  claim if not is_too_steep(old tray, a, b) and not is_too_steep(old tray, b, a) {
    identical(tray, old tray) and result == 0
  }

  drop = tray.grains[a] - tray.grains[b]
  excess = drop.abs() - steepest
  if excess <= 0 { return 0 }

  // Once sand starts to slide, it runs on to a slightly gentler slope than it could have stood at.
  sliding = excess / 3 + 3
  if drop > 0 { tray.shift(a, b, sliding) } else { tray.shift(b, a, sliding) }
}
