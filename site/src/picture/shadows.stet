// The shadows that the stones and the rim cast on the sand.
import ../garden/grid { Area, Point, height, point, width }
import ../garden/stone { Stone }
import ./light { Light }

// How far the rim and a stone stand above the floor of the tray, in cells and in radiuses.
const rim_height = 7.0
const stone_height = 0.95

// A stone, seen from the sun as an oval that's twice `half_width` across.
pub data Shadow { center: Point, radius: F64, half_width: F64, top: F64, length: F64 }

pub fn Shadow.of(stone: Stone, light: Light) -> Shadow {
  bearing = light.toward.y.atan2(light.toward.x)
  half_width = (stone.radius_at(bearing + 1.57) + stone.radius_at(bearing - 1.57)) / 2.0
  top = (stone.radius * stone_height).hypot(stone.radius_at(bearing) * light.slope)
  Shadow { center: stone.center, radius: stone.radius, half_width, top, length: top / light.slope }
}

// All the cells that this shadow may darken.
pub fn Shadow.area(self, light: Light) -> Area {
  Area.spanning(@center, @center - light.toward * @length, 1.8 * @radius)
}

// How much of the sun gets past the stone, to sand that's `depth` cells deep. The shadow's edge is
// softer further from the stone.
pub fn Shadow.sun_at(self, light: Light, x: F64, y: F64, depth: F64) -> F64 {
  (dx, dy) = (x - @center.x, y - @center.y)
  behind = -(dx * light.toward.x + dy * light.toward.y)
  if behind < 0.0 { return 1.0 }

  aside = (dx * light.toward.y - dy * light.toward.x) / @half_width
  up = (behind * light.slope + depth - 2.0) / @top
  softness = 0.06 + 0.12 * behind / @length
  (((aside * aside + up * up).sqrt() - 1.0) / softness + 0.5).clamp(0.0, 1.0)
}

// How much of the sky can be seen from beside the stone.
pub fn Shadow.sky_at(self, x: F64, y: F64) -> F64 {
  (dx, dy) = (x - @center.x, y - @center.y)
  nearness = ((1.8 - (dx * dx + dy * dy).sqrt() / @radius) / 0.8).clamp(0.0, 1.1)
  1.0 - 0.4 * nearness * nearness
}

// How much of the sun gets over the rim. It always shines from the top, the left or the right.
pub fn sun_over_rim(light: Light, x: F64, y: F64, depth: F64) -> F64 {
  from_side = if light.toward.x < 0.0 { x } else { F64(width - 1) - x }
  run = min(from_side / max(light.toward.x.abs(), 0.01), y / max(-light.toward.y, 0.01))
  ((run * light.slope + depth - rim_height) / 1.6 + 0.5).clamp(0.0, 1.0)
}
