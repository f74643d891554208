import ./grid { point }
import ./groups { large, medium, small, stones_at }
import ./rake { Head }
import ./track { drag, garden_with }

const east = point(1.0, 0.0)

test "a row along the rim goes below a large stone that's against it, and back into line" {
  (head, y, seed) = (each(Head.all), each(5.0, 11.0, 16.0), each(u16(13), 14, 15, 16))
  var garden = garden_with(stones_at([(300.0, 20.0, large)], seed))
  track = drag(edit garden, head, [point(100.0, y), point(660.0, y)])
  expect track.arrives_beside(east) and track.closest_tooth(garden) > 2.0
  if head == :wide {
    expect track.offset_at(garden.tray.stones[0].center, east) > 0.0
    expect track.poses.all(pose => pose.center.x < 580.0 or pose.center.y.is_near(37.0, 2.0))
  }
}

test "a row along the rim goes below an island that's near it" {
  (head, y, seed) = (each(Head.medium, :wide), each(4.0, 10.0, 15.0, 20.0), each(u16(3), 4, 5, 6))
  stones = stones_at([(460.0, 80.0, small), (380.0, 50.0, medium)], seed)
  var garden = garden_with(stones)
  track = drag(edit garden, head, [point(100.0, y), point(700.0, y)])
  expect track.arrives_beside(east) and track.keeps_outside(stones)
  expect track.offset_at(stones[1].center, east) > 0.0
}
