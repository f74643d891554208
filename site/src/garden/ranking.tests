import ./grid { point }
import ./stone { Stone }
import ../test_helpers/gardens { garden_with, upright_fence }
import ../test_helpers/paths { east }
import ../test_helpers/stone_groups { medium }
import ../test_helpers/track { drag }

test "a row goes below a stone of any shape, above a fence's end, and back into line" (seed: u16) {
  stone = Stone { center: point(300.0, 190.0), radius: medium, seed }
  var garden = garden_with([stone], [upright_fence(480.0, 200.0, 400.0)])
  track = drag(edit garden, :medium, [point(100.0, 202.0), point(700.0, 202.0)])
  expect track.arrives(east) and track.offset_at(stone.center, east) > 0.0
  expect track.offset_at(point(480.0, 170.0), east).abs() <= 2.0
  expect track.offset_at(point(660.0, 202.0), east).abs() <= 1.0
}
