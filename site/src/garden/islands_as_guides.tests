// How islands guide a rake.
import ./garden { Garden }
import ./grid { Point, distance, point }
import ./guides { Guide }
import ./rake { Head }
import ./shore { Shore }
import ./stone { Stone }
import ../test_helpers/gardens { garden_with }
import ../test_helpers/paths { Circuit }
import ../test_helpers/stone_groups {
  horseshoe, horseshoe_and_pebble, large, pair, small_twins, three_in_a_row,
}
import ../test_helpers/taut_string { Taut }
import ../test_helpers/track { Seen, Track, drag }

// Rakes along a path, and returns what was seen after the hand's first 80 cells.
fn rake_round(edit garden: Garden, head: Head, path: [Point]) -> List<Seen> {
  var track = Track(edit garden, head, path[0]), gone = 0.0
  for place in path[1..] {
    gone += distance(track.hand, place)
    track.jump_to(edit garden, place)
    if gone <= 80.0 { track.forget() } else { expect track.stroke.rake() is not none }
  }

  expect not track.was_stuck
  track.stroke.finish(edit garden)
  garden.settle_fully()
  track.seen
}

// Whether the middle of the head kept `gap` from the shore round some stones.
fn runs_true(seen: [Seen], stones: [Stone], gap: F64) -> Bool {
  shore = Shore.round(stones)
  seen.size > 40 and seen.all(it => shore.gap_to(it.pose.center).is_near(gap, 1.5))
}

fn expect_true_ring(edit garden: Garden, head: Head, stones: [Stone], circuit: Circuit) {
  gap = 7.0 + head.half_span()
  seen = rake_round(edit garden, head, circuit.round(stones, gap))
  expect runs_true(seen, stones, gap) and seen.all(it => it.guide == :island(0))
}

test "a loop round the pair runs true, and so does another round that" (
  seed: u16,
  first: Circuit,
  second: Circuit,
) {
  set_time_limit(2m)
  stones = pair(seed)
  var garden = garden_with(stones)
  expect_true_ring(edit garden, :medium, stones, first)
  seen = rake_round(edit garden, :medium, second.gentle().round(stones, 77.0))
  expect runs_true(seen, stones, 77.0) and seen.all(it => it.guide is some(:furrow(_)))
}

test "a loop round the pair runs true across rows that were raked before" (
  seed: u16,
  circuit: Circuit,
) {
  set_time_limit(2m)
  var garden = Garden()
  for y in 106..=406 by 50 {
    _ = drag(edit garden, :medium, [point(180.0, F64(y)), point(600.0, F64(y))])
  }

  for stone in pair(seed) { expect garden.set_stone(stone) is none }
  garden.settle_fully()

  // A hand that set out nearer a row's lane would rightly be given to the row.
  path = Circuit { ..circuit, phase: 0 }.round(pair(seed), 27.0)
  expect runs_true(rake_round(edit garden, :medium, path), pair(seed), 27.0)
}

test "stones that a rake can pass between guide it singly" (seed: u16, circuit: Circuit) {
  set_time_limit(2m)
  for (head, stones) in [
    (Head.narrow, small_twins(346.0, 422.0, seed)),
    (Head.medium, small_twins(336.0, 432.0, seed)),
  ] {
    var garden = garden_with(stones)
    gap = 7.0 + head.half_span()

    // It sets out from the far side, since between the two it could as well be ringing the other.
    path = Circuit { ..circuit, degrees: 90 + circuit.degrees % 180 }.round(stones[..1], gap)
    seen = rake_round(edit garden, head, path)
    expect runs_true(seen, stones[..1], gap) and seen.all(it => it.guide == :stone(0))
  }
}

test "a loop runs true round islands of two to five stones" (
  seed: u16,
  circuit: Circuit,
  which: u8,
) {
  set_time_limit(2m)
  (head, stones) = [
    (Head.medium, small_twins(346.0, 422.0, seed)),
    (Head.wide, small_twins(336.0, 432.0, seed)),
    (Head.narrow, small_twins(356.0, 406.0, seed)),
    (Head.medium, three_in_a_row(seed)),
    (Head.medium, horseshoe_and_pebble(seed)),
  ][which % 5]
  var garden = garden_with(stones)
  expect_true_ring(edit garden, head, stones, circuit)
}

// Their shore is straight along the top, and a hand can be well inside it.
fn boulders() -> List<Stone> {
  [220.0, 330.0, 440.0, 550.0].map(x => Stone { center: point(x, 300.0), radius: large, seed: 0 })
}

// The hand drifts from one gap to another along the top of the boulders. This returns the gap that
// it had when the rake's guide first changed.
fn gap_at_change(head: Head, from: F64, to: F64) -> F64 {
  var garden = garden_with(boulders())
  top = Taut.round(boulders()).gap_to(point(385.0, 0.0))
  place = point(240.0, top - from)
  var track = drag(edit garden, head, [place - point(20.0, 0.0), place])
  first = track.stroke.guide()
  for x in 1..=280 {
    gap = from + (to - from) * F64(x) / 280.0
    track.go_on(edit garden, point(240.0 + F64(x), top - gap))
    if track.stroke.guide() != first { return gap }
  }

  panic("it never changed")
}

test "an island is taken up 18 cells from its lane, and let go at 24, or 17 inside the shore" {
  head = each(Head.all)
  lane = 7.0 + head.half_span()
  expect gap_at_change(head, lane + 30.0, lane).is_near(lane + 18.0, 0.5)
  expect gap_at_change(head, lane, lane + 30.0).is_near(lane + 24.0, 0.5)
  expect gap_at_change(head, 10.0, -25.0).is_near(-17.0, 0.5)
}

test "a nearer furrow, stone or side of the rim wins over an island" {
  stones = three_in_a_row(0)
  shore = Shore.round(stones).edge_nearest(point(390.0, 0.0)).at.y
  var raked = garden_with(stones)
  _ = drag(edit raked, :medium, [point(200.0, shore - 87.0), point(600.0, shore - 87.0)], false)
  pebble = Stone { center: point(390.0, shore - 80.0), radius: 18.0, seed: 0 }
  raised = stones.map(stone => Stone { ..stone, center: stone.center - point(0.0, shore - 64.0) })

  // In each, the other guide's lane is about ten cells outside the island's.
  for (start, top, other) in [
    (raked, shore, Guide.furrow(1)),
    (garden_with(stones + [pebble]), shore, Guide.stone(3)),
    (garden_with(raised), 64.0, Guide.rim),
  ] {
    for (gap, guide) in [(27.0, Guide.island(0)), (38.0, other)] {
      var garden = copy start
      track = drag(edit garden, :medium, [point(385.0, top - gap), point(400.0, top - gap)])
      expect track.stroke.guide() == guide
    }
  }
}

test "a hand that pulls straight away from half a loop gets free" (seed: u16, circuit: Circuit) {
  stones = pair(seed)
  var garden = garden_with(stones)
  path = circuit.round(stones, 27.0)
  var track = drag(edit garden, :medium, path[..path.size / 2])
  expect track.stroke.guide() == :island(0)
  track.go_on(edit garden, Shore.round(stones).edge_nearest(track.hand).moved_out(80.0).at)
  expect track.stroke.guide() is none and not track.was_stuck
}

test "stones guide a rake singly in a bay, and as an island once it has come out" {
  stones = horseshoe(each(0, 1, 2, 3))
  var garden = garden_with(stones)
  inner = stones[1].edge_nearest(point(385.0, 255.0)).moved_out(27.0)
  var track =
    drag(edit garden, :medium, [inner.at, inner.at + inner.outward.perpendicular() * -15.0])
  expect track.stroke.guide() == :stone(1)

  for place in [point(395.0, 120.0), point(330.0, 170.0), point(290.0, 180.0)] {
    track.go_on(edit garden, place)
  }

  expect track.stroke.guide() == :island(0)
}
