import ./garden { Garden }
import ./grid { cell_at, point }
import ./track { drag }

test "the middle of a stroke still guides the rake when its edges have been smoothed away" {
  var garden = Garden()
  _ = drag(edit garden, :wide, [point(100.0, 200.0), point(600.0, 200.0)])
  for y in [150.0, 150.0, 250.0, 250.0] { garden.smooth(point(50.0, y), point(650.0, y)) }
  garden.forget_faded_furrows()
  expect garden.tray.grains[cell_at(300, 215)] - garden.tray.grains[cell_at(300, 220)] > 100

  track = drag(edit garden, :medium, [point(200.0, 255.0), point(400.0, 255.0)])
  expect track.stroke.guide() == :furrow(1) and track.last().center.y.is_near(250.0, 0.3)
}
