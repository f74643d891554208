import ./fence { Fence }
import ./grid { Point, direction, point }
import ./rake { Head }
import ./stone { Stone }
import ../test_helpers/gardens { garden_with, plant }
import ../test_helpers/paths { Waver, east, middle }
import ../test_helpers/stone_groups { large, medium, small, stones_at }
import ../test_helpers/track { drag }

test "a row along the rim goes below a large stone that's against it, and back into line" {
  (head, y, seed) = (each(Head.all), each(5.0, 11.0, 16.0), each(u16(13), 14, 15, 16))
  var garden = garden_with(stones_at([(300.0, 20.0, large)], seed))
  track = drag(edit garden, head, [point(100.0, y), point(660.0, y)])
  expect track.arrives_beside(east) and track.closest_tooth(garden) > 2.0
  if head == :wide {
    expect track.offset_at(garden.tray.stones[0].center, east) > 0.0
    expect track.poses().all(pose => pose.center.x < 580.0 or pose.center.y.is_near(37.0, 2.0))
  }
}

test "a row along the rim goes below an island that's near it" {
  (head, y, seed) = (each(Head.medium, :wide), each(4.0, 10.0, 15.0, 20.0), each(u16(3), 4, 5, 6))
  stones = stones_at([(460.0, 80.0, small), (380.0, 50.0, medium)], seed)
  var garden = garden_with(stones)
  track = drag(edit garden, head, [point(100.0, y), point(700.0, y)])
  expect track.arrives_beside(east) and track.keeps_outside(stones)
  expect track.offset_at(stones[1].center, east) > 0.0
}

// A stone, or else an island that it makes with a small one.
data Group { size: u8, seed: u16, is_island: Bool, turn: u8 }

fn Group.radius(self) -> F64 { [small, medium, large][@size % 3] }

// The small stone is on the side that `away` points to.
fn Group.stones(self, center: Point, away: Point) -> List<Stone> {
  first = Stone { center, radius: @radius(), seed: @seed }
  way = away.rotate(direction(F64(@turn) / 100.0 - 1.3))
  second = Stone { center: center + way * (first.reach() + 28.0), radius: small, seed: @seed *% 7 }
  if @is_island { [first, second] } else { [first] }
}

// Each side of the rim has a corner to start from, a way along it, and a way in.
const rims = [
  (point(130.0, 0.0), point(1.0, 0.0), point(0.0, 1.0)),
  (point(130.0, 511.0), point(1.0, 0.0), point(0.0, -1.0)),
  (point(0.0, 0.0), point(0.0, 1.0), point(1.0, 0.0)),
  (point(767.0, 0.0), point(0.0, 1.0), point(-1.0, 0.0)),
]

test "any row along any side of the rim gets past a stone or an island there" (
  group: Group,
  head: Head,
  is_guided: Bool,
  side: u8,
  is_reversed: Bool,
  gap: u8,
  depth: u8,
  waver: u8,
  period: u8,
) {
  set_time_limit(3m)
  (corner, along, inward) = rims[side % 4]
  (start, way) = if is_reversed { (corner + along * 511.0, -along) } else { (corner, along) }
  center = start + way * 220.0 + inward * (1.2 * group.radius() + 6.0 + F64(gap % 50))
  var garden = garden_with(group.stones(center, inward))
  from = start + way * 15.0 + inward * F64(depth % 70)
  path = Waver.drawn(F64(waver % 4), period).along(from, from + way * 490.0)
  track = drag(edit garden, head, path, is_guided)
  expect track.arrives_beside(way) and track.keeps_outside(garden.tray.stones)
}

test "a hand that goes between a fence and a stone or an island gets the rake past" (
  group: Group,
  head: Head,
  is_guided: Bool,
  degrees: u16,
  is_on_the_left: Bool,
  gap: u8,
  share: u8,
  slant: u8,
) {
  set_time_limit(3m)
  way = direction(F64(degrees).to_radians())
  aside = if is_on_the_left { -way.perpendicular() } else { way.perpendicular() }
  var garden = garden_with(group.stones(middle, -aside))
  reach = 1.2 * group.radius() + 4.0 + F64(gap % 60)
  run = way * (F64(slant) / 82.0).cos() + aside * (F64(slant) / 82.0).sin()
  straw = Fence { from: middle + aside * reach, to: middle + aside * reach + run * 100.0 }
  plant(edit garden, straw)

  from = middle - way * 200.0 + aside * (reach * F64(share) / 256.0)
  track = drag(edit garden, head, [from, from + way * 440.0], is_guided)
  expect track.arrives_beside(way) and track.keeps_outside(garden.tray.stones)
  expect track.poses().all(pose => straw.distance_to(pose.center) > head.half_span() + 2.0)
}

test "a rake that has gone into the gap by the rim comes back out, and round, handle first" {
  (head, is_guided) = (each(Head.all), each(true, false))
  var garden = garden_with(stones_at([(300.0, 20.0, large)], 13))
  track =
    drag(edit garden, head, [point(150.0, 150.0), point(250.0, 5.0), point(660.0, 5.0)], is_guided)
  expect track.last().center.x > 630.0 and track.last().facing.x > 0.8
}

test "the rake doesn't get ahead of a hand that's still beside a long island" {
  places = [(140.0, 57.0, large), (255.0, 75.0, large), (385.0, 50.0, medium), (495.0, 80.0, large)]
  var garden = garden_with(stones_at(places, each(u16(0), 1, 2, 3)))
  expect drag(edit garden, :wide, [point(10.0, 6.0), point(760.0, 6.0)]).arrives_beside(east)
}
