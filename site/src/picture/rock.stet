// Draws a stone, as a weathered dome with a few flat faces.
import browser
import shading { noise, vec2 }
import ../garden/grid { Point, direction, point }
import ../garden/stone { Stone }
import ./light { Color, Light, color, to_byte }
import ./pen { Bitmap, Pen, shade }

const texels_per_cell = 2.0

// The picture overlaps the sand by this much, which hides the steps between cells.
const overlap = 1.3

const minerals = [
  color(0.20, 0.205, 0.215),
  color(0.115, 0.125, 0.14),
  color(0.27, 0.235, 0.20),
  color(0.175, 0.19, 0.18),
]

const moss = color(0.105, 0.16, 0.035)
const quartz = color(0.55, 0.53, 0.49)

// One pixel of a stone's surface, before any light falls on it.
data Texel { height: F64, material: Color, opacity: F64 }

// The picture of one stone, which can be drawn wherever that stone is carried.
pub type Rock { stone: Stone, side: Int, texels: List<Texel>, bitmap: Bitmap, light: Light? = none }

pub fn Rock.new(stone: Stone) -> Rock {
  side = (2.0 * (stone.reach() + overlap) * texels_per_cell).ceil().to_int_clamped(1, 1000)
  texels = List.filled_by(side * side, index => {
    corner = F64(side - 1) / 2.0
    texel_at(stone, point(F64(index % side) - corner, F64(index / side) - corner) / texels_per_cell)
  })

  Rock { stone, side, texels, bitmap: Bitmap(side, side) }
}

pub fn Rock.depicts(self, stone: Stone) -> Bool {
  @stone.seed == stone.seed and @stone.radius == stone.radius
}

pub fn Rock.draw(edit self, pen: Pen, light: Light, center: Point) {
  if @light != light {
    @light = light
    (texels, side) = (@texels, @side)
    @bitmap.update((edit pixels) => illuminate(edit pixels, texels, side, light))
  }

  size = F64(@side) / texels_per_cell
  pen.draw_image(@bitmap.canvas, center.x - size / 2.0, center.y - size / 2.0, size, size)
}

// A stone that's in the sand has its shadow worked into the relief. This is for one in the hand.
pub fn draw_hovering_shadow(pen: Pen, light: Light, stone: Stone) {
  center = stone.center + light.shadow_offset(6.0)
  blur = pen.create_radial_gradient(
    center.x,
    center.y,
    0.6 * stone.radius,
    center.x,
    center.y,
    stone.reach(),
  )
  blur.add_color_stop(0, shade(0.4))
  blur.add_color_stop(1, shade(0.0))
  pen.fill_style = blur
  pen.fill_rect(
    center.x - stone.reach(),
    center.y - stone.reach(),
    2.0 * stone.reach(),
    2.0 * stone.reach(),
  )
}

fn illuminate(edit pixels: [u8], texels: [Texel], side: Int, light: Light) {
  for at in side..texels.size - side {
    texel = texels[at]
    if texel.opacity == 0.0 { continue }
    rise_x = (texels[at + 1].height - texels[at - 1].height) * texels_per_cell / 2.0
    rise_y = (texels[at + side].height - texels[at - side].height) * texels_per_cell / 2.0
    sky = 0.3 + 0.75 / (1.0 + rise_x * rise_x + rise_y * rise_y).sqrt()
    sun = 1.3 * light.falling_on(0.75 * rise_x, 0.75 * rise_y)
    energy = texel.material.times(light.sun * sun + light.sky * sky)
    pixels[4 * at] = to_byte(energy.x)
    pixels[4 * at + 1] = to_byte(energy.y)
    pixels[4 * at + 2] = to_byte(energy.z)
    pixels[4 * at + 3] = u8((texel.opacity * 255.0).to_int_clamped(0, 255))
  }
}

// `offset` is measured from the stone's center.
fn texel_at(stone: Stone, offset: Point) -> Texel {
  edge = stone.radius_at(offset.y.atan2(offset.x)) + overlap
  inset = edge - offset.length()
  if inset <= 0.0 { return Texel { height: 0.0, material: moss, opacity: 0.0 } }

  out = offset.length() / edge
  Texel {
    height: height_at(stone, offset, out),
    material: material_at(stone, offset, out) * (0.55 + 0.45 * min(inset / 3.0, 1.0)),
    opacity: min(inset * texels_per_cell, 1.0),
  }
}

// `out` runs from 0 at the center to 1 at the edge.
fn height_at(stone: Stone, offset: Point, out: F64) -> F64 {
  var height = 0.85 * (1.0 - out * out).sqrt()
  for face in 0..6 {
    turn = F64(face) * 1.05 + F64(stone.seed) + 0.5 * (F64(stone.seed) * F64(face + 1)).sin()
    slope = 0.5 + 0.25 * (turn * 9.0).sin()
    height =
      rounded_min(height, 0.62 + 0.3 * slope - slope * offset.dot(direction(turn)) / stone.radius)
  }

  weathering = 2.0 * ripple(stone, offset, 11.0)
    + 0.7 * ripple(stone, offset, 4.0)
    + 0.22 * ripple(stone, offset, 1.3)
  height * stone.radius + weathering
}

// Like `min`, but with the corner worn off.
fn rounded_min(a: F64, b: F64) -> F64 {
  closeness = max(0.07 - (a - b).abs(), 0.0)
  min(a, b) - closeness * closeness / 0.28
}

fn material_at(stone: Stone, offset: Point, out: F64) -> Color {
  mottle = 1.0 + 0.5 * ripple(stone, offset, 9.0) + 0.55 * ripple(stone, offset, 0.7)
  across_vein = offset.dot(direction(F64(stone.seed))) + 6.0 * ripple(stone, offset, 17.0) - 4.0
  vein = if stone.seed % 3 == 1 { (0.8 - 0.7 * across_vein.abs()).clamp(0.0, 0.6) } else { 0.0 }
  dampness = 0.55 * out + ripple(stone, offset, 19.0) + 0.35 * ripple(stone, offset, 2.2)
  mossiness = ((dampness - 0.6) * 7.0).clamp(0.0, 0.9)
  minerals[stone.seed % 4].mix(quartz, vein).mix(moss, mossiness) * mottle
}

// Smooth noise from -0.5 to 0.5, whose bumps are about `size` cells apart.
fn ripple(stone: Stone, offset: Point, size: F64) -> F64 {
  (x, y) = (0.8 * offset.x + 0.6 * offset.y, 0.8 * offset.y - 0.6 * offset.x)
  F64(noise(vec2(F32(x / size + F64(stone.seed % 997) * 3.7), F32(y / size + size * 31.0)))) - 0.5
}
