// Works out the color of the sand in each cell, from its slope and the shadows that fall on it.
import ../garden/grid { Area, Cell, cell_at, cell_count, width }
import ../garden/stone { Stone }
import ../garden/tray { Tray, grains_per_length }
import ./light { Light, color, to_byte }
import ./shadows { Shadow, sun_over_rim }

const sand_color = color(0.76, 0.71, 0.615)

const length_per_grain = 1.0 / F64(grains_per_length)

// A ridge's shadow is found by looking toward the sun, at the sand that's this far away.
const lookout_distances = [2.0, 3.5, 5.5, 9.0]

// A change to the sand can alter the color of cells this far away.
pub const influence = 10

// The difference between the numbers of two cells that are near each other.
type Offset = Int where -cell_count < it < cell_count

data Lookout { offset: Offset, per_length: F64 }

// All that the color of the sand depends on, apart from its depth.
pub type Lighting { light: Light, lookouts: List<Lookout>, shadows: List<Shadow> }

pub fn Lighting.new(light: Light, stones: [Stone]) -> Lighting {
  lookouts = lookout_distances.map(distance => {
    step = (light.toward * distance).map(F64.round)
    offset = (step.y * F64(width) + step.x).to_int_clamped()
    Lookout { offset, per_length: 1.0 / step.length() }
  })

  Lighting { light, lookouts, shadows: stones.map(stone => Shadow.of(stone, light)) }
}

// Colors one area of a picture that has a pixel for each cell, and four bytes for each pixel.
pub fn Lighting.paint(self, edit pixels: [u8], tray: Tray, area: Area) {
  shadows = @shadows.filter(shadow => shadow.area(@light).overlaps(area))
  (sun_color, sky_color) = (@light.sun.times(sand_color), @light.sky.times(sand_color))
  for y in area.top..area.bottom {
    for x in area.left..area.right {
      cell = cell_at(x, y)
      depth = F64(tray.grains[cell]) * length_per_grain
      var sun = @sun_on_slope(tray, cell) * sun_over_rim(@light, F64(x), F64(y), depth)
      var sky = open_sky(tray, cell)
      for shadow in shadows {
        sun *= shadow.sun_at(@light, F64(x), F64(y), depth)
        sky *= shadow.sky_at(F64(x), F64(y))
      }

      pixels[4 * cell] = to_byte(sun * sun_color.x + sky * sky_color.x)
      pixels[4 * cell + 1] = to_byte(sun * sun_color.y + sky * sky_color.y)
      pixels[4 * cell + 2] = to_byte(sun * sun_color.z + sky * sky_color.z)
      pixels[4 * cell + 3] = 255
    }
  }
}

fn Lighting.sun_on_slope(self, tray: Tray, cell: Cell) -> F64 {
  rise_x = (rise(tray, cell, 1) - rise(tray, cell, -1)) / 2.0
  rise_y = (rise(tray, cell, width) - rise(tray, cell, -width)) / 2.0
  var skyline = -1.0
  for lookout in @lookouts {
    skyline = max(skyline, rise(tray, cell, lookout.offset) * lookout.per_length)
  }

  @light.falling_on(rise_x, rise_y) * ((@light.slope - skyline) / 0.3 + 0.55).clamp(0.0, 1.0)
}

// The floor of a furrow sees less of the sky than the top of a ridge does.
fn open_sky(tray: Tray, cell: Cell) -> F64 {
  across = rise(tray, cell, 3) + rise(tray, cell, -3)
  down = rise(tray, cell, 3 * width) + rise(tray, cell, -3 * width)
  (1.0 - (across + down) * 0.075).clamp(0.6, 1.3)
}

// How much higher the sand is in a nearby cell. A stone, where there's no sand, counts as level.
// Looking past the left or right rim finds the far side of the tray, but the rim's shadow hides
// that.
fn rise(tray: Tray, cell: Cell, offset: Offset) -> F64 {
  there = cell + offset
  if not 0 <= there < cell_count or tray.grains[there] == 0 { return 0.0 }
  F64(tray.grains[there] - tray.grains[cell]) * length_per_grain
}
