// Strokes whose width changes among stones, islands and fences.
import ./fence { Fence }
import ./garden { Garden }
import ./grid { Point, distance, point }
import ./guides { Guide }
import ./islands { islands_among }
import ./rake { Head, Rake }
import ./shore { Shore }
import ./stone { Stone }
import ./tray { grain_total }
import ../test_helpers/gardens { garden_with, level_fence, plant, upright_fence }
import ../test_helpers/paths { Circuit, Waver, east, south }
import ../test_helpers/stone_groups {
  Drawn, horseshoe, large, pair, scattered, small, small_twins, stones_at,
}
import ../test_helpers/track { Track, drag }

const boulder = Stone { center: point(400.0, 256.0), radius: 29.0, seed: 3 }

// Only three teeth can pass between these.
fn upright_twins(seed: u16) -> List<Stone> {
  stones_at([(400.0, 215.0, small), (400.0, 297.0, small)], seed)
}

fn rake_of(track: Track) -> Rake { track.stroke.rake() else panic("the rake never came down") }

// Presses a width's key. The rake stays just where it is, and a narrower one never waits.
fn choose(edit track: Track, edit garden: Garden, head: Head) {
  before = track.stroke.rake()
  track.stroke.choose_head(edit garden, head)
  if before is some(rake) {
    expect rake_of(track).pose == rake.pose
    expect rake_of(track).head == head
      or (rake_of(track).head == rake.head and head.teeth > rake.head.teeth)
  }
}

// Moves the hand on, and expects the teeth that the rake has at each step to miss everything.
fn go_on(edit track: Track, edit garden: Garden, to: Point, is_guided: Bool = true) {
  while distance(track.hand, to) > 0.01 {
    step = (to - track.hand).normalize_or_zero() * min(distance(track.hand, to), 2.0)
    track.go_on(edit garden, track.hand + step, is_guided)
    rake = track.stroke.rake() else continue
    for tooth in 0..rake.head.teeth {
      at = rake.head.tooth_at(rake.pose, tooth)
      expect garden.tray.stones.all(stone => stone.gap_to(at) > 2.0)
      expect garden.fences.all(fence => fence.distance_to(at) > 2.0)
      expect track.stroke.terrain().islands.all(island => island.shore.gap_to(at) > 2.0)
    }
  }
}

test "in a ring, the rake keeps its guide, and eases into the ring for its new width" (
  seed: u16,
  circuit: Circuit,
  first: Head,
  second: Head,
  is_island: Bool,
) {
  set_time_limit(2m)

  // These two are an island for every rake.
  stones = stones_at([(340.0, 256.0, large), (419.0, 256.0, small)], seed)[..1 + Int(is_island)]
  var garden = garden_with(stones)
  path = circuit.gentle().round(stones, first.half_span() + 7.0, waver: 2.0)
  var track = drag(edit garden, first, path[..40])
  choose(edit track, edit garden, second)
  expect track.stroke.guide() is not none
  for i in 40..140 {
    go_on(edit track, edit garden, path[i])
    expect track.stroke.guide() is some(:stone(_) | :island(_)) and not track.was_stuck
    if i >= 80 { expect rake_of(track).head == second }
    if i >= 100 {
      gap = Shore.round(stones).gap_to(track.last().center)
      expect gap.is_near(second.half_span() + 7.0, 1.5)
    }
  }
}

test "the guide passes from an island to its stone and back, though the lane moves 20 cells" {
  twins = small_twins(343.0, 425.0, 0)
  var garden = garden_with(twins)
  circuit = Circuit { degrees: 0, is_clockwise: true, phase: 0, period: 0 }
  var track = drag(edit garden, :wide, circuit.round(twins, 37.0, waver: 0.0)[..20])
  for (head, guide) in [(Head.narrow, Guide.stone(1)), (:wide, :island(0))] {
    choose(edit track, edit garden, head)
    expect track.stroke.guide() == guide
  }
}

test "a rake that has swung out round an island doesn't turn back when fewer teeth break it up" {
  (stones, is_guided) = (each(upright_twins(0), horseshoe(0)), each(true, false))
  for x in 370..=490 by 4 {
    var garden = garden_with(stones)
    var track = drag(edit garden, :wide, [point(100.0, 271.0), point(F64(x), 271.0)], is_guided)
    choose(edit track, edit garden, :narrow)
    go_on(edit track, edit garden, point(700.0, 271.0), is_guided)
    expect track.arrives(east)
  }
}

test "in a gap that's too narrow for more teeth, the rake goes on through, and then widens" (
  seed: u16,
  is_guided: Bool,
  y: u8,
) {
  var garden = garden_with(small_twins(343.0, 425.0, seed))
  start = [point(384.0, 60.0), point(384.0, 260.0 + F64(y % 30))]
  var track = drag(edit garden, :narrow, start, is_guided)
  choose(edit track, edit garden, :wide)
  expect rake_of(track).head == :narrow
  go_on(edit track, edit garden, point(384.0, 420.0), is_guided)
  expect rake_of(track).head == :wide and track.arrives(south)
}

test "beside a fence, a wider rake waits until it's past the end" {
  var garden = garden_with(fences: [level_fence(230.0, 200.0, 400.0)])
  var track = drag(edit garden, :medium, [point(100.0, 256.0), point(300.0, 256.0)])
  choose(edit track, edit garden, :wide)
  go_on(edit track, edit garden, point(430.0, 256.0))
  expect rake_of(track).head == :medium
  go_on(edit track, edit garden, point(450.0, 256.0))
  expect rake_of(track).head == :wide and track.arrives(east)
}

test "a rake that's waiting between a row and a fence keeps to its own lane, and then to the new" {
  var garden = Garden()
  drag(edit garden, :medium, [point(60.0, 200.0), point(740.0, 200.0)]).stroke.finish(edit garden)
  plant(edit garden, level_fence(262.0, 200.0, 420.0))
  var track = drag(edit garden, :narrow, [point(100.0, 240.0), point(260.0, 240.0)])
  choose(edit track, edit garden, :wide)
  waver = Waver { cells: 4.0, period: 9.0 }
  for x in 262..=660 by 2 {
    go_on(edit track, edit garden, point(F64(x), 243.0 + waver.at(x / 2)))
    expect track.stroke.guide() == :furrow(1)
    if x <= 420 {
      expect rake_of(track).head == :narrow and track.last().center.y.is_near(240.0, 0.5)
    }
  }

  expect rake_of(track).head == :wide and track.last().center.y.is_near(260.0, 0.5)
}

test "a width that's chosen before the rake is down rakes as if it had been chosen first" (
  first: Head,
  second: Head,
  x: u8,
  y: u8,
) {
  start = point(270.0 + F64(x), 190.0 + F64(y % 100))
  path = [start, start + south * 6.0, start + south * 150.0]
  var garden = garden_with(horseshoe(0)), plain = garden_with(horseshoe(0))
  var track = drag(edit garden, first, path[..2])
  choose(edit track, edit garden, second)
  go_on(edit track, edit garden, path[2])
  expect track.poses() == drag(edit plain, second, path).poses() and garden.tray == plain.tray
}

test "a wider rake that's called off while it waits never comes, and has changed nothing" {
  path = [point(200.0, 256.0), point(400.0, 256.0), point(600.0, 256.0)]
  var garden = garden_with([boulder]), plain = garden_with([boulder])
  var track = drag(edit garden, :narrow, path[..2])
  for head in [Head.wide, :narrow] { choose(edit track, edit garden, head) }
  go_on(edit track, edit garden, path[2])
  expect track.poses() == drag(edit plain, :narrow, path).poses() and garden.tray == plain.tray
}

test "the islands are those of the new width" (seed: u16, is_guided: Bool) {
  twins = small_twins(343.0, 425.0, seed)
  for (first, second, y) in [(Head.wide, Head.narrow, 200.0), (:narrow, :wide, 150.0)] {
    var garden = garden_with(twins)
    var track = drag(edit garden, first, [point(384.0, 60.0), point(384.0, y)], is_guided)
    choose(edit track, edit garden, second)
    go_on(edit track, edit garden, point(384.0, 460.0), is_guided)
    expect track.arrives(south)
    expect (track.offset_at(point(384.0, 256.0), south).abs() < 10.0) == (second == :narrow)
  }
}

test "a rake that changes width in a bay, or on its way out, rakes out and can't go back in" (
  seed: u16,
  is_guided: Bool,
  y: u8,
) {
  var garden = garden_with(horseshoe(seed))
  start = [point(395.0, 235.0), point(395.0, 215.0 - F64(y % 60))]
  var track = drag(edit garden, :medium, start, is_guided)
  choose(edit track, edit garden, :wide)
  if track.last().center.y > 195.0 { expect rake_of(track).head == :wide }
  go_on(edit track, edit garden, point(395.0, 80.0), is_guided)
  expect track.arrives(-south) and rake_of(track).head == :wide

  track.forget()
  track.head = :wide
  go_on(edit track, edit garden, point(395.0, 500.0), is_guided)
  expect not track.was_stuck and track.keeps_outside(horseshoe(seed))
}

test "a rake that's stuck in a gap gets through with fewer teeth" {
  fences = [upright_fence(400.0, 330.0, 500.0), upright_fence(400.0, 210.0, 10.0)]
  var garden = garden_with([boulder], fences)
  var track = drag(edit garden, :wide, [point(250.0, 306.0), point(460.0, 306.0)])
  expect track.stroke.is_stuck
  choose(edit track, edit garden, :narrow)
  expect not track.stroke.is_stuck
  track.forget()
  go_on(edit track, edit garden, point(600.0, 306.0))
  expect track.arrives(east)
}

test "wherever the width changes on the way round a stone or an island, the rake gets past" (
  seed: u16,
  which: u8,
  first: Head,
  second: Head,
  is_guided: Bool,
  x: u8,
  y: u8,
) {
  set_time_limit(2m)
  stones =
    [[Stone { ..boulder, seed }], pair(seed), upright_twins(seed), horseshoe(seed)][which % 4]
  var garden = garden_with(stones)
  row = 216.0 + F64(y % 80)
  var track = drag(edit garden, first, [point(100.0, row), point(280.0 + F64(x), row)], is_guided)
  choose(edit track, edit garden, second)
  while track.hand.x < 730.0 {
    // One that has widened inside a shore is in a bay, where a narrow gap may stop it.
    if track.stroke.terrain().harbor is not none and second.teeth > first.teeth { return }
    go_on(edit track, edit garden, track.hand + east * 2.0, is_guided)
  }

  expect not track.was_stuck and distance(track.last().center, track.hand) <= 25.0
  expect rake_of(track).head == second

  // Three teeth wind between the horseshoe's stones, and may come out handle last in any stroke.
  if stones.size < 4 or first != :narrow { expect track.arrives(east) }
}

test "waiting to widen doesn't stop a rake in a gap that its own teeth pass" {
  (seed, is_guided) = (each(0..40), each(true, false))
  for (x, y) in [(300.0, 270.0), (292.0, 241.0)] {
    var garden = garden_with(horseshoe(u16(seed)))
    var track = drag(edit garden, :narrow, [point(30.0, y), point(x, y)], is_guided)
    choose(edit track, edit garden, :wide)
    while rake_of(track).head == :narrow {
      go_on(edit track, edit garden, track.hand + east * 2.0, is_guided)
      expect not track.was_stuck
    }
  }
}

test "waiting to widen doesn't run a rake into a fence that its own teeth pass" {
  (stones, post, tip, hand) = each(
    (pair(59023)[..1], point(342.0, 163.0), point(368.0, 83.0), point(320.0, 242.0)),
    (pair(27361)[..2], point(313.0, 175.0), point(273.0, 95.0), point(300.0, 233.0)),
  )

  var garden = garden_with(stones, fences: [Fence { from: post, to: tip }])
  var track = drag(edit garden, :narrow, [point(150.0, hand.y), hand])
  choose(edit track, edit garden, :wide)
  go_on(edit track, edit garden, point(620.0, hand.y))
  expect track.arrives(east) and rake_of(track).head == :wide
}

test "on its way round a stone or an island, a rake swings wider, and widens before it's past" {
  (stones, is_guided) = (each([boulder], pair(0)), each(true, false))
  var garden = garden_with(stones)
  from = stones[0].center - east * 20.0
  var track = drag(edit garden, :medium, [point(100.0, 250.0), from + east * 10.0], is_guided)
  choose(edit track, edit garden, :wide)
  expect rake_of(track).head == :medium
  while rake_of(track).head == :medium {
    go_on(edit track, edit garden, track.hand + east, is_guided)
  }

  expect track.last().center.x < stones[stones.size - 1].center.x + 15.0
}

test "however the hand and the width change, no tooth touches anything and no grain is lost" (
  drawn: [Drawn; 9],
  first: Head,
  is_guided: Bool,
  start: Drawn,
  legs: [(Drawn, Head); 5],
) {
  set_time_limit(2m)
  stones = scattered(drawn)
  var garden = garden_with(stones)
  _ = garden.plant_fence(Fence { from: point(300.0, 200.0), to: point(380.0, 300.0) })
  var track = drag(edit garden, first, [start.stone().center])
  for (to, head) in legs {
    go_on(edit track, edit garden, to.stone().center, is_guided)
    choose(edit track, edit garden, head)

    // The rake has the islands of the teeth that it has, and is inside at most one.
    rake = track.stroke.rake() else continue
    terrain = track.stroke.terrain()
    islands = islands_among(stones, rake.head)
    expect islands.size == terrain.islands.size + Int(terrain.harbor is not none)
    expect islands.all(island => terrain.islands.has(island) or terrain.harbor == island)
  }

  expect garden.tray.grains.sum() == grain_total
}

test "a rake that changes width on its way along a fence has its new teeth before the end" {
  (first, second) = each((Head.wide, Head.narrow), (Head.narrow, Head.wide))
  var garden = garden_with(fences: [level_fence(200.0, 300.0, 400.0)])
  var track = drag(edit garden, first, [point(100.0, 202.0), point(350.0, 202.0)])
  choose(edit track, edit garden, second)
  while track.last().center.x < 390.0 { go_on(edit track, edit garden, track.hand + east * 2.0) }
  expect rake_of(track).head == second
  go_on(edit track, edit garden, point(660.0, 202.0))
  expect track.arrives(east) and track.offset_at(point(350.0, 200.0), east) > 0.0
}
