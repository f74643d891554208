// Sand slides downhill wherever it's steeper than it can stand.
import ./grid { Area, Cell, Column, Row, cell_at, height, width }
import ./tray { Grains, Tray }

// The most that a cell can stand above its neighbor, in grains. Both come to about 35 degrees.
pub const steepest_side = 45
pub const steepest_corner = 64

// Lets a little sand slide down each slope in `area` that's too steep, so a tall heap takes many
// calls to come to rest. Returns whether any sand moved, which it may have to a cell just outside.
pub fn slump(edit tray: Tray, area: Area) -> Bool {
  var moved = 0
  for y in area.top..area.bottom {
    for x in area.left..area.right { moved += slide_around(edit tray, x, y) }
  }

  moved > 0
}

// Each pair of neighbors is visited from the one that comes first in the grid.
fn slide_around(edit tray: Tray, x: Column, y: Row) -> Int {
  cell = cell_at(x, y)
  var moved = 0
  if x + 1 < width { moved += slide(edit tray, cell, cell + 1, steepest_side) }
  if y + 1 == height { return moved }

  below = cell + width
  moved += slide(edit tray, cell, below, steepest_side)
  if x > 0 { moved += slide(edit tray, cell, below - 1, steepest_corner) }
  if x + 1 < width { moved += slide(edit tray, cell, below + 1, steepest_corner) }
  moved
}

fn slide(edit tray: Tray, a: Cell, b: Cell, steepest: Grains) -> Grains {
  drop = tray.grains[a] - tray.grains[b]
  excess = drop.abs() - steepest
  if excess <= 0 { return 0 }

  // Once sand starts to slide, it runs on to a slightly gentler slope than it could have stood at.
  sliding = excess / 3 + 3
  if drop > 0 { tray.shift(a, b, sliding) } else { tray.shift(b, a, sliding) }
}
