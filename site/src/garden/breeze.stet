// The wind wears down ridges and fills in furrows, wherever no fence keeps it off.
import ./fence { Exposure, Fence, exposure, full_exposure }
import ./grid { Area, Cell, cell_at, cell_count, height, middle_of, width }
import ./patches { Patches }
import ./slump { end_of_slide, starts_no_slide, steepest_side }
import ./tray { Tray }

// A gust moves this many hundredths of the difference between two cells. More goes with the wind
// than against it, so ridges creep a little as they fade.
const downwind_percent = 24
const other_percent = 18

pub spec fn is_sheltered(fences: [Fence], cell: Cell) -> Bool {
  fences.any(fence => fence.exposure_at(middle_of(cell)) == 0)
}

// A gust passes over one column of cells, and marks all that it changes. Returns whether it moved
// any sand.
pub fn blow(edit tray: Tray, edit changed: Patches, fences: [Fence], x: Int) -> ignorable Bool {
  require 0 <= x < width

  // Not one grain comes or goes behind a fence.
  claim every cell in 0..cell_count {
    if is_sheltered(fences, cell) { tray.grains[cell] == old tray.grains[cell] }
  }

  // Nor does it leave any sand to slide there afterward.
  claim starts_no_slide(old tray, tray)

  var has_moved = false
  for y in 0..height {
    cell = cell_at(x, y)
    if x + 1 < width and soften(edit tray, edit changed, fences, cell, cell + 1, downwind_percent) {
      has_moved = true
    }

    if y + 1 < height
        and soften(edit tray, edit changed, fences, cell, cell + width, other_percent) {
      has_moved = true
    }
  }

  if has_moved {
    changed.mark(Area { left: x, top: 0, right: x + 1, bottom: height }.grown(1))
  }

  has_moved
}

// Moves a little sand from the higher of two cells to the lower.
fn soften(
  edit tray: Tray,
  edit changed: Patches,
  fences: [Fence],
  a: Cell,
  b: Cell,
  percent_from_a: Int,
) -> Bool {
  require 0 <= percent_from_a <= 50
  claim every cell in 0..cell_count {
    if is_sheltered(fences, cell) { tray.grains[cell] == old tray.grains[cell] }
  }

  claim starts_no_slide(old tray, tray)

  // The wind never makes a slope steeper.
  claim (tray.grains[a] - tray.grains[b]).abs() <= (old tray.grains[a] - old tray.grains[b]).abs()

  drop = tray.grains[a] - tray.grains[b]
  if drop.abs() < 2 or not tray.is_open(a) or not tray.is_open(b) { return false }
  wind = min(exposure(fences, middle_of(a)), exposure(fences, middle_of(b)))
  if drop > 0 {
    carry(edit tray, edit changed, fences, a, b, carried(drop, percent_from_a, wind))
  } else {
    carry(edit tray, edit changed, fences, b, a, carried(-drop, other_percent, wind))
  }
}

// A slide that was left for later could run in behind a fence. So the grains go at once from the
// top of any that they'd start to its foot, and stay where they are if either end is sheltered.
fn carry(
  edit tray: Tray,
  edit changed: Patches,
  fences: [Fence],
  high: Cell,
  low: Cell,
  grains: Int,
) -> Bool {
  if grains == 0 { return false }
  top = end_of_slide(tray, high, -grains)
  foot = end_of_slide(tray, low, grains)
  if top != high and exposure(fences, middle_of(top)) == 0 { return false }
  if foot != low and exposure(fences, middle_of(foot)) == 0 { return false }
  if top != high or foot != low {
    changed.mark(Area.spanning(middle_of(top), middle_of(foot), 1.0))
  }

  tray.shift(top, foot, grains) > 0
}

// This rounds up, or a faint pattern would last for ever.
fn carried(drop: Int, percent: Int, wind: Exposure) -> Int {
  min((drop * percent * wind).ceil_div(100 * full_exposure), min(drop / 2, steepest_side))
}
