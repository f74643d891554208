import ./fence { Fence }
import ./garden { Garden }
import ./grid { point }
import ./rake { Head }
import ./track { Track, drag, wavering }

const east = point(1.0, 0.0)

fn fenced(fences: [Fence]) -> Garden {
  var garden = Garden()
  for fence in fences { expect garden.plant_fence(fence) is none }
  garden
}

fn keeps_off(track: Track, fence: Fence) -> Bool {
  track.poses.all(pose => fence.distance_to(pose.center) > track.head.half_span() + 2.0)
}

test "a row along the line of a fence slides past it, even if the hand wavers" {
  set_time_limit(2m)
  (head, y, waver) = (each(Head.all), F64(each(195..=205)), each(0.0, 3.0))
  fence = Fence { from: point(300.0, 200.0), to: point(400.0, 200.0) }
  var garden = fenced([fence])
  track = drag(edit garden, head, wavering(point(100.0, y), point(660.0, y), waver, 60))
  expect track.arrives(east) and keeps_off(track, fence)
}

test "a row that misses a fence or crosses it near the end gets past, and one further in stops" {
  (head, y) = (each(Head.all), each(198.0, 200.0, 202.0, 204.0, 205.0, 300.0))
  fence = Fence { from: point(300.0, 200.0), to: point(300.0, 400.0) }
  var garden = fenced([fence])
  track = drag(edit garden, head, [point(100.0, y), point(660.0, y)])
  expect keeps_off(track, fence)
  if y == 300.0 {
    expect track.stroke.is_stuck and track.last().center.x < 300.0
  } else {
    expect track.arrives(east) and track.is_one_sweep(east)
    expect track.offset_at(fence.from, east) < 0.0
  }
}
