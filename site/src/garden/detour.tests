import ./garden { Garden }
import ./grid { Point, direction, distance, point }
import ./rake { Head }
import ./stone { Stone }
import ./stroke { Stroke }
import ./terrain { Terrain }
import ./tray { grain_total }
import ../test_helpers/gardens { garden_with, upright_fence }
import ../test_helpers/paths { Waver, east, middle, steady }
import ../test_helpers/stone_groups { arms_of_a_bay }
import ../test_helpers/track { Track, drag }

type Radius = Int where 18 <= it <= 42
type Offset = Int where -60 <= it <= 60

// A line that runs across a stone or close by it, with open sand all round.
data Crossing { radius: Radius, seed: u16, degrees: u16, offset: Offset }

fn Crossing.garden(self) -> Garden {
  garden_with([Stone { center: middle, radius: F64(@radius), seed: @seed }])
}

fn Crossing.way(self) -> Point { direction(F64(@degrees).to_radians()) }

// The hand starts `run_up` cells before the stone, and ends 118 beyond it.
fn Crossing.path(self, run_up: Int, waver: Waver = steady) -> List<Point> {
  abreast = middle + @way().perpendicular() * F64(@offset)
  waver.along(abreast - @way() * F64(run_up + @radius), abreast + @way() * F64(@radius + 118))
}

test "any rake that's pulled straight past any stone sweeps round the nearer side" (
  crossing: Crossing,
  head: Head,
  is_guided: Bool,
  run_up: u8,
) {
  var garden = crossing.garden()
  way = crossing.way()
  track = drag(edit garden, head, crossing.path(50 + Int(run_up) % 100), is_guided)
  expect track.arrives(way) and track.is_one_sweep(way) and not track.stroke.is_going_round()
  expect track.closest_tooth(garden) > 2.0 and garden.tray.grains.sum() == grain_total

  // Near the middle either side will do, and the stone's shape may make one easier to swing to.
  if crossing.offset.abs() > 10 {
    expect (track.offset_at(middle, way) > 0.0) == (crossing.offset > 0)
  }
}

test "it gets past even if the hand sets out right beside the stone, or on it" (
  crossing: Crossing,
  head: Head,
  is_guided: Bool,
  run_up: u8,
) {
  var garden = crossing.garden()
  track = drag(edit garden, head, crossing.path(50 - Int(run_up) % 80), is_guided)
  expect track.arrives(crossing.way()) and track.closest_tooth(garden) > 2.0
}

test "it gets past however the hand wavers" (
  crossing: Crossing,
  head: Head,
  is_guided: Bool,
  period: u8,
) {
  var garden = crossing.garden()
  waver = Waver.drawn(8.0, period, phase: F64(crossing.seed))
  track = drag(edit garden, head, crossing.path(100, waver), is_guided)
  expect track.arrives(crossing.way()) and track.closest_tooth(garden) > 2.0
}

fn stone_at(x: F64, y: F64) -> Stone { Stone { center: point(x, y), radius: 29.0, seed: 6 } }

fn row(y: F64) -> List<Point> { [point(200.0, y), point(740.0, y)] }

test "the rake takes the far side when a stone, a fence or the rim closes the near one" {
  head = each(Head.all)
  var fenced = garden_with([stone_at(400.0, 250.0)], fences: [upright_fence(400.0, 205.0, 20.0)])
  for (start, y) in [
    (garden_with([stone_at(400.0, 250.0), stone_at(400.0, 170.0)]), 250.0),
    (fenced, 250.0),
    (garden_with([stone_at(400.0, 41.0)]), 41.0),
  ] {
    var garden = copy start
    track = drag(edit garden, head, row(y - 6.0), is_guided: false)
    expect track.arrives(east) and track.offset_at(point(400.0, y), east) > 0.0
  }
}

test "the rake sweeps past two stones in a row, however close they stand" {
  (head, apart) = (each(Head.all), each(80.0, 110.0, 140.0, 170.0, 200.0))
  for y in [235.0, 250.0, 265.0] {
    var garden = garden_with([stone_at(350.0, 250.0), stone_at(350.0 + apart, 258.0)])
    track = drag(edit garden, head, row(y))
    expect track.arrives(east) and track.is_one_sweep(east)
  }
}

test "in a bay, a hand that goes through a gap takes the rake through only if it fits" {
  (head, y) = (each(Head.all), each(290.0, 295.0, 300.0))
  var garden = garden_with([stone_at(400.0, 245.0), stone_at(400.0, 345.0)] + arms_of_a_bay())
  track = drag(edit garden, head, row(y))
  if head == :narrow {
    expect track.arrives(east) and track.offset_at(point(400.0, 295.0), east).abs() < 10.0
  } else {
    expect track.stroke.is_stuck and track.last().center.x < 400.0
  }
}

test "in a bay, the rake stops in a pocket of stones, and doesn't back out or spin" {
  var garden = garden_with([
    Stone { center: point(370.0, 320.0), radius: 29.0, seed: 1 },
    Stone { center: point(429.0, 153.0), radius: 42.0, seed: 2 },
    Stone { center: point(501.0, 280.0), radius: 42.0, seed: 3 },
    stone_at(310.0, 110.0),
    stone_at(200.0, 110.0),
    stone_at(280.0, 390.0),
    stone_at(170.0, 390.0),
  ])

  track = drag(edit garden, :wide, row(250.0), is_guided: false)
  expect track.stroke.is_stuck and track.poses().all(pose => pose.facing.x > 0.0)
}

test "a stroke that's lifted short of a stone rakes as far as it would with no sweeps" {
  (head, start) = (each(Head.all), each(200.0, 290.0))
  trays = [true, false].map(takes_sweeps => {
    var garden = garden_with([stone_at(400.0, 250.0)])
    var stroke = Stroke(0, head, Terrain.of(garden, head), point(start, 250.0), takes_sweeps)
    stroke.pull(edit garden, point(358.0 - head.half_span(), 250.0))
    expect stroke.finish(edit garden)
    garden.tray
  })

  expect trays[0] == trays[1]
}

test "a hand that leans on a stone all the way round makes a ring, and never lacks room" {
  (head, is_guided, lead_in) = (each(Head.all), each(true, false), each(0.0, 120.0))
  stone = stone_at(400.0, 250.0)
  var garden = garden_with([stone])
  circle = steady.round(stone.center, 33.0)
  track = drag(edit garden, head, [circle[0] + point(lead_in, -lead_in / 4.0)] + circle, is_guided)
  expect not track.was_stuck and distance(track.last().center, track.hand) < head.half_span() + 20.0
}

test "a hand that doubles back beside a stone doesn't leave the rake facing it" {
  (head, gap) = (each(Head.all), each(-6.0, 0.0, 6.0))
  var garden = garden_with([stone_at(400.0, 250.0)])
  y = 280.0 + gap
  path = [point(520.0, y), point(385.0, y), point(700.0, y)]
  track = drag(edit garden, head, path, is_guided: false)
  expect not track.was_stuck and distance(track.last().center, track.hand) <= 25.0
}

test "however the hand wanders about a lone stone, the rake has room and follows it away" (
  crossing: Crossing,
  head: Head,
  is_guided: Bool,
  places: [(Offset, Offset); 8],
) {
  var garden = crossing.garden()
  wandering = places.map(((x, y)) => middle + point(F64(x), F64(y)))
  (start, end) = (middle - crossing.way() * 120.0, middle + crossing.way() * 200.0)
  track = drag(edit garden, head, [start] + wandering + [end], is_guided)
  expect not track.was_stuck and distance(track.last().center, end) <= 25.0
  expect not track.stroke.is_going_round()
  expect track.closest_tooth(garden) > 2.0 and garden.tray.grains.sum() == grain_total
}

test "a rake that has had to go the long way round still catches up" {
  crossing = Crossing { radius: 40, seed: 14091, degrees: 14091, offset: 0 }
  var garden = crossing.garden()
  way = crossing.way()
  places = [(1, 0), (0, -30), (0, 0), (0, 2), (0, 0), (54, 0), (0, 0)]
  path = [way * -120.0] + places.map(((x, y)) => point(F64(x), F64(y))) + [way * 200.0]
  expect drag(edit garden, :medium, path.map(it => middle + it), false).arrives(way)
}

test "a stone that's fenced in on both sides stops the rake" {
  fences = [upright_fence(400.0, 205.0, 20.0), upright_fence(400.0, 295.0, 490.0)]
  var garden = garden_with([stone_at(400.0, 250.0)], fences)
  var track = drag(edit garden, each(Head.all), row(245.0))
  expect track.stroke.is_stuck and track.last().center.x < 400.0
  track.go_on(edit garden, point(150.0, 245.0))
  expect not track.stroke.is_stuck and distance(track.last().center, track.hand) <= 25.0
  expect not track.stroke.is_going_round()
}

test "the rake follows no guide during a sweep, and takes up a furrow after it" (
  head: Head,
  offset: u8,
  shake: u8,
  period: u8,
) {
  var garden = garden_with([stone_at(200.0, 250.0)])
  y = 230.0 + F64(offset % 41)
  _ = drag(edit garden, head, [point(330.0, y + 8.0), point(600.0, y + 8.0)])

  path = Waver.drawn(F64(shake % 9), period).along(point(80.0, y), point(380.0, y))
  var track = drag(edit garden, head, path[..61])
  expect track.stroke.is_going_round() and track.stroke.guide() is none

  for place in path[61..] { track.go_on(edit garden, place) }
  track.go_on(edit garden, point(520.0, y))
  expect track.stroke.guide() == :furrow(1) and track.last().center.y.is_near(y + 8.0, 0.5)
}

// Draws waves across a stone and on across the tray, and returns how far past it the sweep lasted.
fn sweep_length(head: Head, swell: F64, period: F64, phase: F64) -> F64 {
  var garden = garden_with([stone_at(150.0, 250.0)])
  waves = Waver { cells: swell, period: period / 2.0, phase: phase + 20.0 / period }
  var track = Track(edit garden, head, point(20.0, 250.0)), length = 0.0
  for place in waves.along(track.hand, point(498.0, 250.0)) {
    track.jump_to(edit garden, place)
    if track.stroke.is_going_round() { length = place.x - 180.0 }
  }

  length
}

test "a sweep ends though the hand draws waves that the rake never lines up with" {
  head = each(Head.all)
  for phase in 0..12 {
    expect 0.0 < sweep_length(head, 20.0, 15.0, F64(phase)) < 150.0
  }
}

test "a sweep ends whatever waves the hand draws" (head: Head, swell: u8, period: u8, phase: u8) {
  expect sweep_length(head, F64(swell % 31), 8.0 + F64(period % 32), F64(phase)) < 150.0
}
