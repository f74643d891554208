// Draws the wooden things: the tray's frame, the rake and the trowel.
import browser
import ../garden/grid { Point, height, point, width }
import ../garden/rake { Head, Pose }
import ../garden/trowel { trowel_radius }
import ./layout { frame }
import ./light { Color, Light, color }
import ./pen { Pen, disc, line, lit, shade, stroke, trace }

const walnut = color(0.105, 0.058, 0.032)
const cedar = color(0.50, 0.25, 0.10)
const bamboo = color(0.66, 0.47, 0.19)

const handle_length = 78.0

pub fn draw_frame(pen: Pen, light: Light) {
  (right, bottom) = (F64(width) - 0.5, F64(height) - 0.5)
  corners = [point(-0.5, -0.5), point(right, -0.5), point(right, bottom), point(-0.5, bottom)]
  for side in 0..4 {
    draw_plank(pen, light, corners[side], corners[(side + 1) % 4])
  }
}

// One side of the frame, which is mitered at both ends. `from` and `to` are its inner corners.
fn draw_plank(pen: Pen, light: Light, from: Point, to: Point) {
  along = (to - from).normalize_or_zero()
  outward = -along.perpendicular()
  (start_miter, end_miter) = (outward - along, outward + along)
  pen.begin_path()
  for corner in [from, to, to + end_miter * frame, from + start_miter * frame] {
    pen.line_to(corner.x, corner.y)
  }

  pen.close_path()
  pen.fill_style = lit(walnut, light, 1.0 + 0.1 * along.x.abs())
  pen.fill()
  stroke(pen, lit(walnut, light, 0.3), 0.5)

  // The grain wanders a little from side to side.
  for streak in 0..16 {
    seed = F64(streak) * 12.9 + from.x + from.y
    pen.begin_path()
    for step in 0..=24 {
      out = 2.0 + F64(streak) * 1.2 + 0.9 * (F64(step) * 0.5 + seed).sin()
      place = (from + start_miter * out).mix(to + end_miter * out, F64(step) / 24.0)
      pen.line_to(place.x, place.y)
    }

    stroke(pen, lit(walnut, light, 1.0 + 0.45 * (seed * 7.0).sin()), 0.6)
  }

  // The two bevels catch the sun, or turn away from it.
  facing_sun = outward.dot(light.toward)
  for (out, sun) in [(1.0, 1.2 - 1.6 * facing_sun), (frame - 1.0, 1.2 + 1.6 * facing_sun)] {
    line(
      pen,
      from + start_miter * out,
      to + end_miter * out,
      lit(walnut, light, max(sun, 0.0)),
      2.0,
    )
  }
}

// `lift` is how far the teeth are above the sand.
pub fn draw_rake(pen: Pen, light: Light, head: Head, pose: Pose, lift: F64) {
  across = pose.facing.perpendicular() * (head.half_span() + 3.0)
  bar = pose.center + pose.facing * 3.0
  grip = bar + pose.facing * handle_length
  pen.line_cap = :round

  // The handle slopes up to the hand, so its shadow swings away from it.
  (low, high) = (light.shadow_offset(lift), light.shadow_offset(lift + 3.0))
  pen.begin_path()
  trace(pen, bar - across + high, bar + across + high)
  trace(pen, bar + high, grip + light.shadow_offset(lift + 11.0))
  for tooth in 0..head.teeth {
    tip = head.tooth_at(pose, tooth)
    trace(pen, tip + low, tip + pose.facing * 3.0 + high)
  }

  stroke(pen, shade(0.1), 6.5)
  stroke(pen, shade(0.2), 4.0)

  for tooth in 0..head.teeth {
    tip = head.tooth_at(pose, tooth)
    draw_rod(pen, light, cedar, tip - pose.facing * 2.0, tip + pose.facing * 3.0, 3.0)
  }

  draw_rod(pen, light, cedar, bar - across, bar + across, 5.5)
  draw_rod(pen, light, bamboo, bar, grip, 4.2)
  for joint in [0.06, 0.36, 0.66, 0.95] {
    (place, side) = (bar.mix(grip, joint), pose.facing.perpendicular() * 1.9)
    line(pen, place - side, place + side, lit(cedar, light, 0.2), 0.9)
  }
}

pub fn draw_trowel(pen: Pen, light: Light, center: Point, lift: F64) {
  radius = 0.8 * trowel_radius
  shadow = center + light.shadow_offset(lift + 1.5)
  for spread in [1.5, 0.0] { disc(pen, shadow, radius + spread, shade(0.15)) }
  disc(pen, center, radius, lit(cedar, light, 0.1))
  disc(pen, center + light.toward * 0.6, radius - 0.8, lit(cedar, light, 1.7))
  for ring in 0..7 {
    disc(pen, center, radius - 1.6 - 3.0 * F64(ring), lit(cedar, light, 1.0 + 0.15 * F64(ring % 2)))
  }

  (grip, offset) = (point(14.0, 0.0), light.shadow_offset(2.0))
  pen.line_cap = :round
  line(pen, center - grip + offset, center + grip + offset, shade(0.3), 7.0)
  draw_rod(pen, light, bamboo, center - grip, center + grip, 7.0)
}

// A round stick, which is brightest along the side that faces the sun.
fn draw_rod(pen: Pen, light: Light, wood: Color, from: Point, to: Point, thickness: F64) {
  for (sun, inset) in [(0.05, 0.0), (0.8, 0.28), (1.45, 0.68)] {
    shift = light.toward * (thickness * inset * 0.36)
    line(pen, from + shift, to + shift, lit(wood, light, sun), thickness * (1.0 - inset))
  }
}
