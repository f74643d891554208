// Works out the color of the sand in each cell, from its slope and the shadows that fall on it.
import ../garden/grid { Area, cell_at, height, width }
import ../garden/stone { Stone }
import ../garden/tray { Tray, grains_per_length }
import ./light { Light, color, to_byte }
import ./shadows { Shadow, sun_over_rim }

const sand_color = color(0.78, 0.715, 0.61)

const length_per_grain = 1.0 / F64(grains_per_length)

// A ridge's shadow is found by looking toward the sun, at the sand that's this far away.
const lookout_distances = [2.0, 3.5, 5.0, 7.5, 11.0]

// A change to the sand can alter the color of cells this far away.
pub const influence = 12

data Lookout { dx: Int, dy: Int, slope_per_grain: F64 }

// All that the color of the sand depends on, apart from its depth.
pub type Lighting { pub readonly light: Light, lookouts: List<Lookout>, shadows: List<Shadow> }

pub fn Lighting.new(light: Light, stones: [Stone]) -> Lighting {
  lookouts = lookout_distances.map(distance => {
    offset = (light.toward * distance).map(F64.round)
    Lookout {
      dx: offset.x.to_int_clamped(),
      dy: offset.y.to_int_clamped(),
      slope_per_grain: length_per_grain / offset.length(),
    }
  })

  Lighting { light, lookouts, shadows: stones.map(stone => Shadow.of(stone, light)) }
}

// Colors one area of a picture that has a pixel for each cell, and four bytes for each pixel.
pub fn Lighting.paint(self, edit pixels: [u8], tray: Tray, area: Area) {
  shadows = @shadows.filter(shadow => shadow.area(@light).overlaps(area))
  (sun_color, sky_color) = (@light.sun.times(sand_color), @light.sky.times(sand_color))
  for y in area.top..area.bottom {
    for x in area.left..area.right {
      cell = cell_at(x, y)
      depth = F64(tray.grains[cell]) * length_per_grain
      var sun = @sun_on_slope(tray, x, y) * sun_over_rim(@light, F64(x), F64(y), depth)
      var sky = open_sky(tray, x, y)
      for shadow in shadows {
        sun *= shadow.sun_at(@light, F64(x), F64(y), depth)
        sky *= shadow.sky_at(F64(x), F64(y))
      }

      pixels[4 * cell] = to_byte(sun * sun_color.x + sky * sky_color.x)
      pixels[4 * cell + 1] = to_byte(sun * sun_color.y + sky * sky_color.y)
      pixels[4 * cell + 2] = to_byte(sun * sun_color.z + sky * sky_color.z)
      pixels[4 * cell + 3] = 255
    }
  }
}

fn Lighting.sun_on_slope(self, tray: Tray, x: Int, y: Int) -> F64 {
  rise_x = (rise_to(tray, x, y, 1, 0) - rise_to(tray, x, y, -1, 0)) * length_per_grain / 2.0
  rise_y = (rise_to(tray, x, y, 0, 1) - rise_to(tray, x, y, 0, -1)) * length_per_grain / 2.0
  var skyline = -1.0
  for lookout in @lookouts {
    skyline = max(skyline, rise_to(tray, x, y, lookout.dx, lookout.dy) * lookout.slope_per_grain)
  }

  @light.falling_on(rise_x, rise_y) * ((@light.slope - skyline) / 0.2 + 0.5).clamp(0.0, 1.0)
}

// The floor of a furrow sees less of the sky than the top of a ridge does.
fn open_sky(tray: Tray, x: Int, y: Int) -> F64 {
  walls = rise_to(tray, x, y, 3, 0)
    + rise_to(tray, x, y, -3, 0)
    + rise_to(tray, x, y, 0, 3)
    + rise_to(tray, x, y, 0, -3)
  (1.0 - walls * 0.0011).clamp(0.6, 1.25)
}

// How many more grains a nearby cell has. The rim and the stones count as level.
fn rise_to(tray: Tray, x: Int, y: Int, dx: Int, dy: Int) -> F64 {
  if not (0 <= x + dx < width and 0 <= y + dy < height) { return 0.0 }
  there = cell_at(x + dx, y + dy)
  if tray.is_open(there) { F64(tray.grains[there] - tray.grains[cell_at(x, y)]) } else { 0.0 }
}
