// Works out the color of the sand in each cell, from its slope and the shadows that fall on it.
import ../garden/grid { Area, Column, Row, cell_at, height, width }
import ../garden/stone { Stone }
import ../garden/tray { Tray, grains_per_length }
import ./light { Light, color, to_byte }
import ./shadows { Shadow, sun_over_rim }

const sand_color = color(0.76, 0.71, 0.615)

const length_per_grain = 1.0 / F64(grains_per_length)

// A ridge's shadow is found by looking toward the sun, at the sand that's this far away.
const lookout_distances = [2.0, 3.5, 5.5, 9.0]

// A change to the sand can alter the color of cells this far away.
pub const influence = 10

// With their ranges known, these need no checks for overflow, which matters in the busiest loop.
type Offset = Int where -influence <= it <= influence
type Nearby = Int where -influence <= it <= width + influence

data Lookout { dx: Offset, dy: Offset, per_length: F64 }

// All that the color of the sand depends on, apart from its depth.
pub type Lighting { light: Light, lookouts: List<Lookout>, shadows: List<Shadow> }

pub fn Lighting.new(light: Light, stones: [Stone]) -> Lighting {
  lookouts = lookout_distances.map(distance => {
    step = (light.toward * distance).map(F64.round)
    Lookout {
      dx: step.x.to_int_clamped(-influence, influence),
      dy: step.y.to_int_clamped(-influence, influence),
      per_length: 1.0 / step.length(),
    }
  })

  Lighting { light, lookouts, shadows: stones.map(stone => Shadow.of(stone, light)) }
}

// Colors one area of a picture that has a pixel for each cell, and four bytes for each pixel.
pub fn Lighting.paint(self, edit pixels: [u8], tray: Tray, area: Area) {
  shadows = @shadows.filter(shadow => shadow.area(@light).overlaps(area))
  (sun_color, sky_color) = (@light.sun.times(sand_color), @light.sky.times(sand_color))
  for y in area.top..area.bottom {
    for x in area.left..area.right {
      cell = cell_at(x, y)
      depth = F64(tray.grains[cell]) * length_per_grain
      var sun = @sun_on_slope(tray, x, y, depth) * sun_over_rim(@light, F64(x), F64(y), depth)
      var sky = open_sky(tray, x, y, depth)
      for shadow in shadows {
        sun *= shadow.sun_at(@light, F64(x), F64(y), depth)
        sky *= shadow.sky_at(F64(x), F64(y))
      }

      pixels[4 * cell] = to_byte(sun * sun_color.x + sky * sky_color.x)
      pixels[4 * cell + 1] = to_byte(sun * sun_color.y + sky * sky_color.y)
      pixels[4 * cell + 2] = to_byte(sun * sun_color.z + sky * sky_color.z)
      pixels[4 * cell + 3] = 255
    }
  }
}

fn Lighting.sun_on_slope(self, tray: Tray, x: Column, y: Row, depth: F64) -> F64 {
  rise_x = (rise(tray, x + 1, y, depth) - rise(tray, x - 1, y, depth)) / 2.0
  rise_y = (rise(tray, x, y + 1, depth) - rise(tray, x, y - 1, depth)) / 2.0
  var skyline = -1.0
  for lookout in @lookouts {
    skyline = max(skyline, rise(tray, x + lookout.dx, y + lookout.dy, depth) * lookout.per_length)
  }

  @light.falling_on(rise_x, rise_y) * ((@light.slope - skyline) / 0.3 + 0.55).clamp(0.0, 1.0)
}

// The floor of a furrow sees less of the sky than the top of a ridge does.
fn open_sky(tray: Tray, x: Column, y: Row, depth: F64) -> F64 {
  across = rise(tray, x + 3, y, depth) + rise(tray, x - 3, y, depth)
  down = rise(tray, x, y + 3, depth) + rise(tray, x, y - 3, depth)
  (1.0 - (across + down) * 0.1).clamp(0.55, 1.4)
}

// How far the sand in a cell stands above `depth`. The rim and the stones count as level with it.
fn rise(tray: Tray, x: Nearby, y: Nearby, depth: F64) -> F64 {
  if not (0 <= x < width and 0 <= y < height) { return 0.0 }
  grains = tray.grains[y * width + x]
  if grains == 0 { 0.0 } else { F64(grains) * length_per_grain - depth }
}
