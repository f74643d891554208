import ./grid { point }
import ./tray { level_depth }

test "a slope at the limit stands, and a steeper one slides" {
  var tray = Tray()
  area = Area.around(point(50.0, 50.0), 20.0)
  tray.shift(0, cell_at(50, 50), steepest_side)
  expect not slump(edit tray, area)
  tray.shift(0, cell_at(50, 50), 1)
  expect slump(edit tray, area)
}

test "a spike slumps to a round heap" {
  var tray = Tray()
  for from in 0..60 { tray.shift(from, cell_at(50, 50), level_depth) }
  while slump(edit tray, Area.around(point(50.0, 50.0), 20.0)) {}

  // At 38 to 45 grains a cell, a cone of 13,200 grains is 260 to 295 tall, and about 7 in radius.
  expect 250 < tray.grains[cell_at(50, 50)] - level_depth < 300
  for (dx, dy) in [(1, 0), (-1, 0), (0, 1), (0, -1)] {
    expect tray.grains[cell_at(50 + 4 * dx, 50 + 4 * dy)] > level_depth + 60
    expect tray.grains[cell_at(50 + 9 * dx, 50 + 9 * dy)] == level_depth
  }
}
