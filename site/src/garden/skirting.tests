import ./fence { Fence }
import ./garden { Garden }
import ./grid { direction, point }
import ./rake { Head }
import ./stone { Stone }
import ../test_helpers/gardens { garden_with, level_fence, upright_fence }
import ../test_helpers/paths { Waver, east, middle }
import ../test_helpers/track { Track, drag }

fn keeps_off(track: Track, fence: Fence) -> Bool {
  track.poses().all(pose => fence.distance_to(pose.center) > track.head.half_span() + 2.0)
}

test "a row along the line of a fence slides past it, even if the hand wavers" {
  set_time_limit(2m)
  (head, y, waver) = (each(Head.all), F64(each(195..=205)), each(0.0, 3.0))
  fence = level_fence(200.0, 300.0, 400.0)
  var garden = garden_with(fences: [fence])
  track = drag(edit garden, head, Waver.drawn(waver, 60).along(point(100.0, y), point(660.0, y)))
  expect track.arrives(east) and keeps_off(track, fence)
}

test "a row that misses a fence or crosses it near the end gets past, and one further in stops" {
  (head, y) = (each(Head.all), each(198.0, 200.0, 202.0, 204.0, 205.0, 300.0))
  fence = upright_fence(300.0, 200.0, 400.0)
  var garden = garden_with(fences: [fence])
  track = drag(edit garden, head, [point(100.0, y), point(660.0, y)])
  expect keeps_off(track, fence)
  if y == 300.0 {
    expect track.stroke.is_stuck and track.last().center.x < 300.0
  } else {
    expect track.arrives(east) and track.is_one_sweep(east)
    expect track.offset_at(fence.from, east) < 0.0
  }
}

test "any rake slides past any fence that the hand misses, or crosses within five cells of an end" (
  head: Head,
  is_guided: Bool,
  degrees: u16,
  slant: u16,
  length: u8,
  miss: u8,
) {
  set_time_limit(3m)
  way = direction(F64(degrees).to_radians())
  run = way.rotate(direction(F64(slant).to_radians()))
  half = run * (17.0 + F64(length % 120)) / 2.0
  fence = Fence { from: middle - half, to: middle + half }
  var garden = garden_with(fences: [fence])

  // The hand goes through a place on the fence's line, from 5 cells in to 30 beyond the end.
  through = fence.from + run * (5.0 - F64(miss % 36))
  abreast = through - way * (through - middle).dot(way)
  track = drag(edit garden, head, [abreast - way * 210.0, abreast + way * 220.0], is_guided)
  expect track.arrives_beside(way) and keeps_off(track, fence)
}

test "any rake slides past a fence that a wavering hand runs along" (
  head: Head,
  is_guided: Bool,
  degrees: u16,
  length: u8,
  offset: i8,
  period: u8,
) {
  set_time_limit(3m)
  way = direction(F64(degrees).to_radians())
  start = middle - way * 100.0
  fence = Fence { from: start, to: start + way * (17.0 + F64(length % 180)) }
  var garden = garden_with(fences: [fence])
  from = middle - way * 210.0 + way.perpendicular() * (F64(offset) / 16.0)
  path = Waver.drawn(3.0, period).along(from, from + way * 430.0)
  track = drag(edit garden, head, path, is_guided)
  expect track.arrives_beside(way) and keeps_off(track, fence)
}

test "the rake follows a hand that goes round the end of a fence and turns in behind it" {
  (head, miss, y) = (each(Head.all), each(-4.0, 2.0, 12.0), each(60.0, 300.0, 420.0))
  fence = upright_fence(384.0, 200.0, 400.0)
  var garden = garden_with(fences: [fence])
  (turn, end) = (point(384.0, 200.0 - miss), point(520.0, y))
  track = drag(edit garden, head, [point(200.0, 290.0), turn, end])
  expect track.arrives((end - turn).normalize_or_zero()) and keeps_off(track, fence)
}

test "along a fence, the rake takes the far side if the rim or another fence closes the near one" {
  (head, top) = (each(Head.all), each(0.0, 200.0))
  fences = [top + 10.0, top].map(y => level_fence(y, 300.0, 420.0))
  var garden = garden_with(fences: if top == 0.0 { fences[..1] } else { fences[..] })
  track = drag(edit garden, head, [point(100.0, top + 7.0), point(660.0, top + 7.0)])
  expect track.arrives_beside(east) and track.offset_at(fences[0].from, east) > 0.0
}

test "the rake runs along two fences that are end to end" {
  (head, gap) = (each(Head.all), each(0.0, 20.0, 60.0, 120.0))
  fences = [200.0, 300.0 + gap].map(x => level_fence(200.0, x, x + 100.0))
  var garden = garden_with([], fences)
  track = drag(edit garden, head, [point(60.0, 200.0), point(700.0, 200.0)])
  expect track.arrives(east) and fences.all(fence => keeps_off(track, fence))
}

test "a stroke that keeps well away from the fences and the stones is as it would be without them" (
  head: Head,
  is_guided: Bool,
  places: [(u8, u8); 4],
) {
  set_time_limit(2m)
  var furnished = garden_with(fences: [level_fence(100.0, 380.0, 500.0)])
  expect furnished.set_stone(Stone { center: point(440.0, 20.0), radius: 29.0, seed: 1 }) is none
  var bare = Garden()
  path = places.map(((x, y)) => point(F64(x), F64(y)))
  expect drag(edit furnished, head, path, is_guided).poses()
    == drag(edit bare, head, path, is_guided).poses()
}
