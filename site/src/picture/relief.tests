import ../garden/grid { cell_count, point, whole_tray }
import ./light { light_at }

// The green in the pixel for one cell.
fn brightness(tray: Tray, hour: light.Hour, x: Int, y: Int) -> Int {
  var pixels = List.filled(4 * cell_count, u8(0))
  area = Area.around(point(F64(x), F64(y)), 0.0)
  Lighting(light_at(hour), tray.stones).paint(edit pixels, tray, area)
  pixels[4 * cell_at(x, y) + 1]
}

test "a ridge is bright toward the sun, and casts a shadow away from it" {
  var tray = Tray()
  for y in 150..250 { tray.shift(cell_at(600, y), cell_at(300, y), 60) }
  (dawn, dusk) = (brightness(tray, 6.0, 400, 200), brightness(tray, 20.0, 400, 200))
  expect brightness(tray, 6.0, 301, 200) > dawn and brightness(tray, 6.0, 298, 200) < dawn - 30
  expect brightness(tray, 20.0, 299, 200) > dusk and brightness(tray, 20.0, 302, 200) < dusk - 30
}

test "a stone's shadow is long at dusk, and short at noon" {
  var tray = Tray()
  tray.add_stone(Stone { center: point(300.0, 200.0), radius: 30.0, seed: 1 }, 0)
  expect brightness(tray, 20.0, 374, 230) < brightness(tray, 20.0, 500, 400) - 40
  expect brightness(tray, 12.5, 300, 280) == brightness(tray, 12.5, 500, 400)
}
