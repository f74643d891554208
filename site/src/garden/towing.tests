import ./fence { Fence }
import ./garden { Garden }
import ./grid { distance, is_on_sand, point }
import ../test_helpers/gardens { garden_with, upright_fence }
import ../test_helpers/paths { middle }
import ../test_helpers/track { drag }

test "a rake that has been pulled up to the rim follows the hand along it" {
  (head, is_guided) = (each(Head.all), each(true, false))
  var garden = Garden()
  path = [point(200.0, 200.0), point(200.0, -21.0), point(500.0, -10.0), point(600.0, 40.0)]
  track = drag(edit garden, head, path, is_guided)
  expect not track.stroke.is_stuck and track.last().center.x > 575.0
}

test "a rake that a fence has stopped follows the hand along it" {
  var garden = garden_with(fences: [upright_fence(400.0, 130.0, 370.0)])
  path = [point(200.0, 200.0), point(410.0, 200.0), point(370.0, 260.0), point(370.0, 440.0)]
  track = drag(edit garden, each(Head.all), path)
  expect not track.stroke.is_stuck and distance(track.last().center, track.hand) < 25.0
}

// A place within about 190 cells of a corner of the tray, or up to 64 beyond its rim.
fn by_corner(corner: (Bool, Bool), place: (u8, u8)) -> Point {
  (x, y) = (F64(place.0) - 64.0, F64(place.1) - 64.0)
  point(if corner.0 { 767.0 - x } else { x }, if corner.1 { 511.0 - y } else { y })
}

test "in an empty tray, the rake has room and keeps up wherever the hand is on the sand" (
  head: Head,
  is_guided: Bool,
  corner: (Bool, Bool),
  places: [(u8, u8); 6],
) {
  var garden = Garden()
  var track =
    drag(edit garden, head, [by_corner(corner, (255, 255)), by_corner(corner, (200, 200))])
  for place in places {
    track.go_on(edit garden, by_corner(corner, place), is_guided)
    if not is_on_sand(track.hand) { continue }

    // A lane may hold the rake to one side, by its leeway and the 24 cells that let it go.
    expect not track.stroke.is_stuck
    expect distance(track.last().center, track.hand) < leash + head.half_span() + 26.0
  }
}

test "however the rake has run into a fence, it follows a hand that leaves by the near side" (
  head: Head,
  is_guided: Bool,
  degrees: u16,
  slant: i8,
  overshoot: u8,
  gap: u8,
  is_leftward: Bool,
) {
  out = direction(F64(degrees).to_radians())
  along = if is_leftward { -out.perpendicular() } else { out.perpendicular() }
  fence = Fence { from: middle - along * 120.0, to: middle + along * 120.0 }
  var garden = garden_with(fences: [fence])

  near_side = middle + out * (room_needed(head) + F64(gap % 30))
  start = middle + out * 100.0 + along * (F64(slant) / 4.0)
  path = [
    start,
    middle - out * F64(overshoot % 30),
    near_side + along * 60.0,
    near_side + along * 180.0,
  ]
  track = drag(edit garden, head, path, is_guided)
  expect not track.stroke.is_stuck and distance(track.last().center, track.hand) < 35.0
}
