import ./grid { point }

const pebble = Stone { center: point(100.0, 100.0), radius: 20.0, seed: 1 }
const under_stone = cell_at(100, 100)

test "a shift takes no more than the cell holds" {
  var tray = Tray()
  expect tray.shift(0, 1, 20) == 20
  expect tray.shift(0, 1, 999) == 200
  expect tray.grains[..3] == [0, 440, 220]
}

test "a stone pushes out all the sand in its way, and lets none back in" {
  var tray = Tray()
  tray.add_stone(pebble, 0)
  bare_cells = tray.grains.count(count => count == 0)

  // A circle with a radius of 20 has about 1,257 cells.
  expect 1240 < bare_cells < 1290
  expect tray.grains[0] == level_depth * (bare_cells + 1)
  expect tray.shift(0, under_stone, 5) == 0
}

test "sand can go back to where a stone has been" {
  var tray = Tray()
  tray.add_stone(pebble, 0)
  expect tray.remove_stone(0) == pebble
  expect tray.shift(0, under_stone, 5) == 5
}
