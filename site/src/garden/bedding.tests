import ./grid { point }

const boulder = Stone { center: point(300.0, 200.0), radius: 30.0, seed: 4 }

test "a stone's sand lies in a bank round it, and goes back when it's lifted" {
  var tray = Tray()
  set_down(edit tray, boulder)
  expect tray.grains[cell_at(300, 200)] == 0
  expect tray.grains[cell_at(300, 240)] > level_depth + 50
  expect tray.grains[cell_at(300, 290)] == level_depth
  expect tray.grains.all(count => count < 2 * level_depth)

  expect lift(edit tray, 0) == boulder
  expect tray.grains.all(count => (count - level_depth).abs() < 30)
}

test "a stone in a corner is moved clear of the rim" {
  var tray = Tray()
  stone = fitted(boulder, point(900.0, -50.0))
  expect stone.center == point(725.0, 42.0)
  set_down(edit tray, stone)
  expect tray.stones == [stone]
}

test "a stone that's set right beside another spreads all of its sand into its bank" {
  radius = each(18.0, 29.0, 42.0)
  var tray = Tray()
  set_down(edit tray, boulder)
  stone = Stone { center: point(257.9 - 1.2 * radius, 200.0), radius, seed: 2 }
  expect not are_crowded(stone, boulder)
  expect are_crowded(Stone { ..stone, center: stone.center + point(0.2, 0.0) }, boulder)
  set_down(edit tray, stone)
  expect tray.grains.all(count => count < 3 * level_depth)
}
