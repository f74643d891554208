import ./fence { Fence }
import ./grid { distance, point }
import ./track { drag }

test "a rake that has been pulled up to the rim follows the hand along it" {
  (head, is_guided) = (each(Head.all), each(true, false))
  var garden = Garden()
  path = [point(200.0, 200.0), point(200.0, -21.0), point(500.0, -10.0), point(600.0, 40.0)]
  track = drag(edit garden, head, path, is_guided)
  expect not track.stroke.is_stuck and track.last().center.x > 575.0
}

test "a rake that a fence has stopped follows the hand along it" {
  var garden = Garden()
  expect garden.plant_fence(Fence { from: point(400.0, 130.0), to: point(400.0, 370.0) }) is none
  path = [point(200.0, 200.0), point(410.0, 200.0), point(370.0, 260.0), point(370.0, 440.0)]
  track = drag(edit garden, each(Head.all), path)
  expect not track.stroke.is_stuck and distance(track.last().center, track.hand) < 25.0
}
