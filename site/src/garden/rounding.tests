import ./grid { direction, point }
import ./islands { islands_among }
import ./rake { Head }
import ./stone { Stone }
import ./tray { grain_total }
import ../test_helpers/gardens { garden_with, level_fence, upright_fence }
import ../test_helpers/paths { Circuit, Waver, east, middle, south }
import ../test_helpers/stone_groups { Drawn, horseshoe, pair, scattered, small }
import ../test_helpers/track { drag }

test "a rake that's pulled through the pair's gap, or along the pair, sweeps round it" (
  seed: u16,
  is_guided: Bool,
) {
  for (from, to, way) in [
    (point(397.0, 60.0), point(397.0, 460.0), south),
    (point(120.0, 256.0), point(660.0, 256.0), east),
  ] {
    var garden = garden_with(pair(seed))
    track = drag(edit garden, :medium, [from, to], is_guided)
    expect track.arrives(way) and track.is_one_sweep(way) and track.keeps_outside(pair(seed))
    expect not track.stroke.is_going_round() and garden.tray.grains.sum() == grain_total
  }
}

// Small stones that stand as close as they can, through the middle of the tray.
fn wall(count: Int, way: Point) -> List<Stone> {
  List.filled_by(count, i => {
    Stone { center: middle + way * (25.0 * F64(2 * i + 1 - count)), radius: small, seed: u16(i) }
  })
}

test "it takes the side that's nearer the hand's line" {
  (head, is_guided) = (each(Head.all), each(true, false))
  for (stones, offset) in [
    (wall(2, south), 12.0),
    (wall(6, south), 12.0),
    (wall(6, south), 110.0),
  ] {
    for y in [256.0 - offset, 256.0 + offset] {
      var garden = garden_with(stones)
      track = drag(edit garden, head, [point(200.0, y), point(600.0, y)], is_guided)
      expect track.arrives(east) and (track.offset_at(middle, east) > 0.0) == (y > 256.0)
    }
  }
}

// A line through one of several islands, each of which is one for any rake.
data Crossing { which: u8, seed: u16, tilt: u16, slope: i8, offset: i8 }

fn Crossing.stones(self) -> List<Stone> {
  way = direction(F64(@tilt).to_radians())
  match @which % 3 {
    0 => wall(2 + Int(@seed) % 6, way)
    1 => [Stone { center: middle, radius: 42.0, seed: @seed }]
      + wall(4, way)[3..].map(it => Stone { ..it, center: middle + way * 79.0 })
    else => wall(5, way) + wall(5, way.perpendicular()).filter(it => it.center != middle)
  }
}

fn Crossing.way(self) -> Point { direction(F64(@slope) / 400.0) }

fn Crossing.path(self, waver: Waver) -> List<Point> {
  abreast = middle + @way().perpendicular() * (F64(@offset) / 2.0)
  waver.along(abreast - @way() * 310.0, abreast + @way() * 348.0)
}

test "any rake that's pulled across any island gets past it, and keeps outside the shore" (
  crossing: Crossing,
  head: Head,
  is_guided: Bool,
  shake: u8,
  period: u8,
) {
  set_time_limit(2m)
  var garden = garden_with(crossing.stones())
  path = crossing.path(Waver.drawn(F64(shake % 9), period))
  track = drag(edit garden, head, path, is_guided)
  expect track.arrives(crossing.way()) and track.keeps_outside(crossing.stones())
}

test "however the hand wanders about an island, the rake has room and follows it away" (
  crossing: Crossing,
  head: Head,
  is_guided: Bool,
  places: [(i8, i8); 5],
) {
  set_time_limit(2m)
  var garden = garden_with(crossing.stones())
  wandering = places.map(((x, y)) => middle + point(F64(x), F64(y)))
  (start, end) = (point(120.0, 256.0), point(720.0, 256.0))
  track = drag(edit garden, head, [start] + wandering + [end], is_guided)
  expect not track.was_stuck and distance(track.last().center, end) <= 50.0
  expect track.keeps_outside(crossing.stones()) and garden.tray.grains.sum() == grain_total
}

test "a row gets past scattered stones, whichever of them are islands" (
  drawn: [Drawn; 9],
  head: Head,
  is_guided: Bool,
  y: u8,
) {
  set_time_limit(2m)
  stones = scattered(drawn)
  var garden = garden_with(stones)
  track =
    drag(edit garden, head, [point(30.0, 130.0 + F64(y)), point(767.0, 130.0 + F64(y))], is_guided)
  expect islands_among(stones, head).all(island => track.keeps_outside(island.stones))
  expect not track.was_stuck and distance(track.last().center, track.hand) < 100.0
}

test "the rake waits while the hand rests on an island, and then goes on" {
  (stones, rest) = each((pair(0), point(397.0, 256.0)), (wall(7, east), point(397.0, 245.0)))
  var garden = garden_with(stones)
  var track = drag(edit garden, :medium, [point(397.0, 60.0), rest])
  for _ in 0..100 {
    for y in [2.0, -2.0, 0.0] { track.go_on(edit garden, rest + south * y) }
  }

  expect track.last().center.y < rest.y - 15.0 and distance(track.last().center, rest) < 110.0
  track.go_on(edit garden, point(397.0, 460.0))
  expect track.arrives(south) and track.keeps_outside(stones)
}

test "a hand that sets out just inside the shore, where there's no room, gets the rake past" (
  seed: u16,
  head: Head,
  is_guided: Bool,
  x: u8,
  depth: u8,
) {
  stones = wall(4, east).map(stone => Stone { ..stone, seed: stone.seed +% seed })
  var garden = garden_with(stones)
  start = Shore.round(stones)
    .edge_nearest(point(300.0 + F64(x % 170), 0.0))
    .moved_out(-F64(depth % 13)).at
  track = drag(edit garden, head, [start, start + south * 200.0], is_guided)
  expect track.arrives(south) and track.keeps_outside(stones)
}

test "a hand that leans on an island all the way round makes a ring" (
  seed: u16,
  circuit: Circuit,
  is_guided: Bool,
) {
  set_time_limit(2m)
  stones = pair(seed)
  var garden = garden_with(stones)
  track = drag(edit garden, :medium, circuit.gentle().round(stones, 3.0, waver: 3.0), is_guided)
  expect not track.was_stuck and track.keeps_outside(stones)
  expect distance(track.last().center, track.hand) < 45.0
  expect track.stroke.guide() == if is_guided { some(Guide.island(0)) } else { none }
}

test "the rake takes the far side when a fence or the rim closes the near one" {
  (head, is_guided) = (each(Head.all), each(true, false))
  upright = wall(4, south)
  for (stones, fences, y) in [
    (upright, [upright_fence(384.0, 150.0, 20.0)], 220.0),
    (upright, [level_fence(181.0, 355.0, 200.0)], 236.0),
    (upright, [level_fence(181.0, 413.0, 570.0)], 236.0),
    (
      upright.map(it => Stone { ..it, center: it.center - south * 153.0 }),
      [upright_fence(700.0, 400.0, 450.0)],
      70.0,
    ),
  ] {
    var garden = garden_with(stones, fences)
    track = drag(edit garden, head, [point(200.0, y), point(620.0, y)], is_guided)
    expect track.arrives(east) and track.offset_at(point(384.0, y), east) > 0.0
  }
}

test "an island that's closed in on both sides stops the rake, until it's dragged back" {
  (head, is_guided, count) = (each(Head.all), each(true, false), each(2, 5, 9))
  stones = wall(count, south)
  above = upright_fence(384.0, stones[0].center.y - 26.0, 2.0)
  below = upright_fence(384.0, stones[count - 1].center.y + 26.0, 509.0)
  var garden = garden_with(stones, [above, below])
  var track = drag(edit garden, head, [point(200.0, 245.0), point(600.0, 245.0)], is_guided)
  expect track.stroke.is_stuck and track.last().center.x < 384.0
  track.go_on(edit garden, point(150.0, 245.0), is_guided)
  expect not track.stroke.is_stuck and distance(track.last().center, track.hand) <= 25.0
  expect not track.stroke.is_going_round() and track.keeps_outside(stones)
}

test "a rake that comes down in a bay rakes out across the shore, and can't go back in" (
  seed: u16,
  is_guided: Bool,
) {
  var garden = garden_with(horseshoe(seed))
  var track = drag(edit garden, :medium, [point(395.0, 245.0), point(395.0, 80.0)], is_guided)
  expect track.seen[0].pose.center.y > 235.0 and track.arrives(-south)
  expect track.poses().all(pose => pose.center.x.is_near(395.0, 0.01))

  track.forget()
  track.go_on(edit garden, point(395.0, 500.0), is_guided)
  expect not track.was_stuck and distance(track.last().center, track.hand) <= 25.0
  expect track.keeps_outside(horseshoe(seed))
}
