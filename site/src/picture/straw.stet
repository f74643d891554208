// Draws the fences, and the calm behind them.
import browser
import ../garden/fence { Fence, still_share }
import ../garden/grid { Point }
import ./light { Light, color }
import ./pen { Pen, disc, line, lit, scatter, shade, stroke, trace }

const straw = color(0.70, 0.52, 0.19)
const twine = color(0.07, 0.045, 0.03)

const stalk_spacing = 1.3
const stalk_height = 9.0

// Where a stalk stands, how far its tip leans from there, and how tall it is.
data Stalk { foot: Point, lean: Point, height: F64 }

fn stalks_of(fence: Fence) -> List<Stalk> {
  count = (fence.length() / stalk_spacing).to_int_clamped(1, 1000)
  along = (fence.to - fence.from).normalize_or_zero()
  List.filled_by(count + 1, i => Stalk {
    foot: fence.from.mix(fence.to, F64(i) / F64(count)),
    lean: along.perpendicular() * (2.2 + 2.6 * scatter(i, 1)) + along * (2.4 * scatter(i, 2) - 1.2),
    height: stalk_height * (0.8 + 0.35 * scatter(i, 3)),
  })
}

pub fn draw_fence(pen: Pen, light: Light, fence: Fence) {
  stalks = stalks_of(fence)
  pen.line_cap = :round
  pen.begin_path()
  for stalk in stalks {
    trace(pen, stalk.foot, stalk.foot + light.shadow_offset(stalk.height))
  }

  stroke(pen, shade(0.14), 2.2)
  stroke(pen, shade(0.22), 0.9)

  // From above, the stalks splay out on both sides of the twine that binds them.
  line(pen, fence.from, fence.to, lit(straw * 0.3, light), 5.0)
  for i, stalk in stalks {
    for lean in [stalk.lean, stalk.lean * (-0.6 - 0.5 * scatter(i, 4))] {
      sun = 0.7 + 0.6 * lean.normalize_or_zero().dot(light.toward) + 0.7 * scatter(i, 5)
      line(
        pen,
        stalk.foot,
        stalk.foot + lean,
        lit(straw * (0.6 + 0.5 * scatter(i, 6)), light, sun),
        1.0,
      )
    }
  }

  line(pen, fence.from, fence.to, lit(twine, light), 0.8)
  draw_posts(pen, light, fence)
}

fn draw_posts(pen: Pen, light: Light, fence: Fence) {
  spans = (fence.length() / 42.0).ceil().to_int_clamped(1, 100)
  for i in 0..=spans {
    post = fence.from.mix(fence.to, F64(i) / F64(spans))
    line(pen, post, post + light.shadow_offset(stalk_height * 1.35), shade(0.25), 3.4)
    disc(pen, post, 3.0, lit(twine, light))
    disc(pen, post + light.toward * 0.4, 2.0, lit(straw * 0.55, light))
  }
}

// Outlines the sand that the breeze can't touch.
pub fn draw_shelter(pen: Pen, fence: Fence) {
  pen.begin_path()
  for step in 0..=60 {
    share = F64(step) / 60.0
    place = fence.from.mix(fence.to, share)
    pen.line_to(place.x + fence.lee_at(share) * still_share, place.y)
  }

  pen.fill_style = "rgb(70 130 140 / 0.16)"
  pen.fill()
  pen.set_line_dash([3.0, 4.0])
  stroke(pen, "rgb(30 85 95 / 0.75)", 1.0)
  pen.set_line_dash([0.0; 0])
}
