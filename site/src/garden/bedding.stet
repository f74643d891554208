// What the sand does when a stone is pressed into it, or lifted out.
import ./grid {
  Area, Cell, Point, cell_at, cell_nearest, distance, height, inside_rim, middle_of, width,
}
import ./mold { Spot, mold }
import ./stone { Stone }
import ./tray { Tray, level_depth }

part proofs/bedding

// Stones stand this far apart and this far from the rim, so that their sand has somewhere to go.
const least_gap = 6.0

// The sand that a stone pushes out lies in a low bank, which is this many radiuses wide.
const bank_width = 1.5

// This asks for a little less than `least_gap`, to allow for rounding.
pub spec fn is_clear_of_rim(stone: Stone) -> Bool {
  margin = stone.reach() + 5.0
  margin <= stone.center.x <= F64(width - 1) - margin
    and margin <= stone.center.y <= F64(height - 1) - margin
}

// The nearest place to `center` where a stone of this size is clear of the rim.
pub fn fitted(stone: Stone, center: Point) -> Stone {
  claim if center.is_finite() { is_clear_of_rim(result) }

  Stone { ..stone, center: inside_rim(center, stone.reach() + least_gap) }
}

pub fn are_crowded(a: Stone, b: Stone) -> Bool {
  distance(a.center, b.center) < a.reach() + b.reach() + least_gap
}

pub spec fn are_apart(stones: [Stone]) -> Bool {
  every later in 0..stones.size {
    every earlier in 0..later { not are_crowded(stones[later], stones[earlier]) }
  }
}

// Whether these stones could have been set where they are, one after another.
pub fn could_be_set(stones: [Stone]) -> Bool {
  claim if result {
    are_apart(stones) and every stone in stones { is_clear_of_rim(stone) }
  }

  for index, stone in stones {
    if not stone.center.is_finite() or fitted(stone, stone.center) != stone { return false }
    if stones[..index].any(earlier => are_crowded(stone, earlier)) { return false }
  }

  true
}

// All the cells that change when this stone is set down or lifted.
pub fn bank_area(stone: Stone) -> Area { stone.area(stone.radius * bank_width) }

// The sand that a stone pushes out waits in this cell, until it's spread into a bank.
fn spill_of(stone: Stone) -> Cell {
  proved require is_clear_of_rim(stone)
  spec offset = middle_of(result) - stone.center
  claim 1.0 <= offset.x - stone.reach() <= 3.0 and offset.y.abs() <= 1.0

  cell_nearest(stone.center + grid.point(stone.reach() + 2.0, 0.0))
}

pub fn set_down(edit tray: Tray, stone: Stone) {
  proved require is_clear_of_rim(stone)
  proved require every other in tray.stones {
    is_clear_of_rim(other) and not are_crowded(stone, other)
  }

  claim identical(tray.stones, old tray.stones + [stone])

  bank = spots_around(tray, stone, (cell, nearness) => Spot {
    cell,
    wanted: F64(tray.grains[cell]),
    share: nearness,
  })

  spill = spill_of(stone)
  proof spills_beyond_itself(stone)
  prove every other in tray.stones { not other.covers(spill) } by { spills_short_of(stone, other) }
  tray.add_stone(stone, spill)
  mold(edit tray, bank.filter(spot => tray.is_open(spot.cell)))
}

// Takes a stone out, and brushes its bank back into the hollow.
pub fn lift(edit tray: Tray, index: Int) -> Stone {
  stone = tray.remove_stone(index)
  hollow = spots_around(tray, stone, (cell, nearness) => Spot {
    cell,
    wanted: F64(level_depth) * nearness + F64(tray.grains[cell]) * (1.0 - nearness),
    share: nearness,
  })

  mold(edit tray, hollow)
  stone
}

// A spot for each open cell under a stone or its bank. Its nearness eases from 1 at the stone's
// edge to 0 at the foot of the bank.
fn spots_around(tray: Tray, stone: Stone, spot_for: fn(Cell, F64) -> Spot) -> List<Spot> {
  area = bank_area(stone)
  var spots = List<Spot>()
  for y in area.top..area.bottom {
    for x in area.left..area.right {
      cell = cell_at(x, y)
      out = max(stone.gap_to(middle_of(cell)) / (stone.radius * bank_width), 0.0)
      if out < 1.0 and tray.is_open(cell) {
        spots.push(spot_for(cell, 1.0 - out * out * (3.0 - 2.0 * out)))
      }
    }
  }

  spots
}
