// The light at each hour, from dawn until the moon is up.
import vectors
import ../garden/grid { Point, direction }

pub type Hour = F64 where 6.0 <= it <= 22.0

// Red, green and blue, in proportion to their energy.
pub type Color = vectors.Vec3<F64>

pub fn color(red: F64, green: F64, blue: F64) -> Color { vectors.vec3(red, green, blue) }

// `toward` points across the tray at the sun, and `slope` is how steeply its rays come down. `sky`
// is the light that reaches into the shadows.
pub data Light { toward: Point, slope: F64, sun: Color, sky: Color }

// The bearing and the elevation are in degrees. A bearing of 0 is to the right, and -90 is up.
table Phase | label: Str  | hour: F64 | bearing: F64 | elevation: F64 | sun: Color              | sky: Color {
  dawn      | "Dawn"      | 6.0       | -28.0        | 13.0           | color(0.62, 0.47, 0.42) | color(0.26, 0.26, 0.35)
  morning   | "Morning"   | 9.0       | -52.0        | 24.0           | color(0.56, 0.55, 0.50) | color(0.31, 0.33, 0.37)
  noon      | "Noon"      | 12.5      | -90.0        | 48.0           | color(0.56, 0.56, 0.53) | color(0.39, 0.39, 0.41)
  afternoon | "Afternoon" | 17.5      | -128.0       | 21.0           | color(0.69, 0.61, 0.47) | color(0.30, 0.28, 0.28)
  dusk      | "Dusk"      | 20.0      | -150.0       | 12.0           | color(0.72, 0.45, 0.21) | color(0.20, 0.16, 0.20)
  moonlight | "Moonlight" | 22.0      | -125.0       | 18.0           | color(0.14, 0.21, 0.35) | color(0.028, 0.045, 0.095)
}

pub fn light_at(hour: Hour) -> Light {
  next = max(Phase.all.find_where(phase => phase.hour >= hour) else panic("22 is the last hour"), 1)
  (from, to) = (Phase.all[next - 1], Phase.all[next])
  share = (hour - from.hour) / (to.hour - from.hour)
  Light {
    toward: direction(mix(from.bearing, to.bearing, share).to_radians()),
    slope: mix(from.elevation, to.elevation, share).to_radians().tan(),
    sun: from.sun.mix(to.sun, share),
    sky: from.sky.mix(to.sky, share),
  }
}

pub fn name_of(hour: Hour) -> Str {
  (Phase.all.min_by(phase => (phase.hour - hour).abs()) else panic("there are phases")).label
}

fn mix(from: F64, to: F64, share: F64) -> F64 { from + (to - from) * share }

// How much sun falls on a surface that climbs by `rise_x` and `rise_y`. Level ground gets 1, as an
// eye gets used to a low sun, and a slope that faces the sun gets at most about 2.5.
pub fn Light.falling_on(self, rise_x: F64, rise_y: F64) -> F64 {
  facing = 1.0 - (rise_x * @toward.x + rise_y * @toward.y) / @slope
  lit = max(facing, 0.0) / (1.0 + rise_x * rise_x + rise_y * rise_y).sqrt()
  2.8 * lit / (1.8 + lit)
}

// Where the shadow of something at this height falls, from the point that's under it.
pub fn Light.shadow_offset(self, height: F64) -> Point { @toward * (-height / @slope) }

// Converts an energy to a screen's byte. Highlights are eased off so that they don't burn out.
pub fn to_byte(energy: F64) -> u8 {
  eased = if energy < 0.7 { energy } else { 1.0 - 0.09 / (energy - 0.4) }
  u8((max(eased, 0.0).sqrt() * 255.0).to_int_clamped(0, 255))
}

expect light_at(6.0).toward.x > 0.8 and light_at(20.0).toward.x < -0.8
expect light_at(12.5).slope > 1.0 and light_at(20.0).slope < 0.25
expect light_at(9.0).falling_on(0.0, 0.0).is_near(1.0, 1e-9)
expect name_of(17.0) == "Afternoon" and name_of(22.0) == "Moonlight"
