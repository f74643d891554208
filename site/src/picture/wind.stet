// Draws the breeze, as wisps of dust and a few petals that drift across the tray.
import browser
import math { tau }
import ../garden/fence { Fence, exposure, full_exposure }
import ../garden/grid { Point, height, point, width }
import ./light { Light, color }
import ./pen { Pen, lit, scatter, shade, stroke }

const dust = color(1.0, 0.97, 0.9)
const blossom = color(0.98, 0.60, 0.66)

// `seconds` is how long the breeze has been blowing.
pub fn draw_wind(pen: Pen, light: Light, fences: [Fence], seconds: F64) {
  pen.line_cap = :round
  for wisp in 0..46 { draw_wisp(pen, light, fences, drift(wisp, seconds, 150.0)) }
  for petal in 100..106 {
    draw_petal(pen, light, drift(petal, seconds, 70.0), seconds + F64(petal))
  }

  pen.global_alpha = 1.0
}

// Where one thing that the wind carries has got to. Each crossing is at a new height.
fn drift(number: Int, seconds: F64, speed: F64) -> Point {
  crossings = seconds * speed * (0.7 + 0.6 * scatter(number, 1)) / F64(width) + scatter(number, 2)
  x = (crossings - crossings.floor()) * F64(width)
  row = scatter(number, crossings.floor().to_int_clamped() + 3)
  point(x, 20.0 + row * (F64(height) - 40.0) + sway(x + F64(number) * 40.0))
}

fn sway(x: F64) -> F64 { 9.0 * (x / 70.0).sin() }

// Things fade in and out at the rim.
fn presence(place: Point) -> F64 { (min(place.x, F64(width) - place.x) / 60.0).clamp(0.0, 1.0) }

fn draw_wisp(pen: Pen, light: Light, fences: [Fence], head: Point) {
  wind = F64(exposure(fences, head)) / F64(full_exposure)
  pen.global_alpha = 0.2 * wind * presence(head)
  for length in [36.0, 18.0] {
    pen.begin_path()
    pen.move_to(head.x, head.y)
    pen.quadratic_curve_to(head.x - length / 2.0, head.y + 1.5, head.x - length, head.y)
    stroke(pen, lit(dust, light, 1.6), 1.0)
  }
}

fn draw_petal(pen: Pen, light: Light, place: Point, seconds: F64) {
  pen.global_alpha = presence(place)
  shadow = place + light.shadow_offset(5.0 + 2.0 * seconds.sin())
  for (center, paint) in [(shadow, shade(0.2)), (place, lit(blossom, light, 1.3))] {
    pen.begin_path()
    pen.ellipse(
      center.x,
      center.y,
      4.6,
      1.2 + 2.0 * (seconds * 2.1).sin().abs(),
      seconds * 1.3,
      0,
      tau,
    )
    pen.fill_style = paint
    pen.fill()
  }
}
