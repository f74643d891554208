// Checks the lanes against distances that are found slowly, from the guides themselves.
import ./grid { direction, distance }
import ./guides { Guide, choose }
import ./stone { Stone }
import ./stroke { Stroke }
import ./terrain { Terrain }
import ../test_helpers/gardens { garden_with }
import ../test_helpers/track { drag }

// How far a place is from the lane of a stone or the rim, if it's `gap` from that guide.
fn off_lane(head: Head, gap: F64) -> F64 {
  if gap < 7.0 { 7.0 - gap } else { max(gap - 7.0 - 5.0 * F64(head.teeth - 1), 0.0) }
}

fn off_ring(head: Head, stone: Stone, place: Point) -> F64 {
  gaps = List.filled_by(315, i => distance(place, stone.outline_at(F64(i) / 50.0)))
  gap = gaps.min() else panic("an outline has points")
  off_lane(head, if stone.gap_to(place) < 0.0 { -gap } else { gap })
}

// The furthest that the hand ever is from a stone's lane while the rake has it.
fn furthest_stray(edit garden: Garden, head: Head, path: [Point]) -> F64 {
  var stroke = Stroke(0, head, Terrain.of(garden, head), path[0]), hand = path[0], furthest = 0.0
  for to in path[1..] {
    // A stroke's hand goes in whole steps, so this one does too.
    while distance(hand, to) >= 1.5 {
      step = (to - hand).normalize_or_zero()
      stroke.pull(edit garden, hand + step * 1.2)
      hand += step
      if stroke.guide() is some(:stone(index)) {
        furthest = max(furthest, off_ring(head, garden.tray.stones[index], hand))
      }
    }
  }

  furthest
}

const crowd = [
  Stone { center: point(472.0, 342.0), radius: 29.0, seed: 8 },
  Stone { center: point(504.0, 175.0), radius: 18.0, seed: 0 },
  Stone { center: point(260.0, 256.0), radius: 42.0, seed: 0 },
  Stone { center: point(438.0, 253.0), radius: 29.0, seed: 3 },
  Stone { center: point(288.0, 177.0), radius: 18.0, seed: 3 },
  Stone { center: point(371.0, 331.0), radius: 29.0, seed: 0 },
]

fn in_crowd(x: u8, y: u8) -> Point { point(200.0 + 1.4 * F64(x), 80.0 + 1.4 * F64(y)) }

test "a hand that turns sharply among stones isn't held to a lane that has curved away" {
  var garden = garden_with(crowd)
  path = [point(281.0, 246.0), point(216.0, 386.0), point(384.0, 174.0)]
  expect furthest_stray(edit garden, :wide, path) <= 24.1
}

test "however the hand wanders among stones, it's within 24 cells of a stone's lane that's held" (
  head: Head,
  path: [(u8, u8); 4],
) {
  set_time_limit(2m)
  var garden = garden_with(crowd)
  expect furthest_stray(edit garden, head, path.map(((x, y)) => in_crowd(x, y))) <= 24.1
}

test "a hand that spirals away from a stone keeps its lane until it's 24 cells off" {
  head = each(Head.all)
  var garden = garden_with([crowd[3]])
  path = List.filled_by(100, i => {
    crowd[3].center + direction(F64(i) / 20.0) * (36.0 + head.half_span() + 0.4 * F64(i))
  })

  expect 23.5 < furthest_stray(edit garden, head, path) <= 24.1
}

test "between two stones and the rim, the lane that's chosen is truly the nearest" {
  head = each(Head.all)
  stones = [120.0, 260.0].map(y => Stone { center: point(400.0, y), radius: 29.0, seed: 0 })
  garden = garden_with(stones)
  var seen = Set<Guide>()
  for y in 0..380 {
    aim = point(400.0, F64(y))
    if stones.any(stone => stone.gap_to(aim) < 0.0) { continue }
    distances = Map.of(
      [
        (Guide.rim, off_lane(head, aim.y)),
        (Guide.stone(0), off_ring(head, stones[0], aim)),
        (Guide.stone(1), off_ring(head, stones[1], aim)),
      ],
      entry => entry,
    )
    least = distances.values().min() else panic("there are three")
    offered = lanes_in_sight(garden, Terrain.of(garden, head), Outlook {
      head,
      aim,
      course: point(1.0, 0.0),
      held: none,
    })

    if choose(offered, aim, aim, none) is some(lane) {
      expect distances.get(lane.guide) is some(found) and found < min(least + 1.0, 18.1)
      seen.add(lane.guide)
    } else {
      expect least > 17.9
    }
  }

  expect seen.size == 3
}

test "each side of the rim is a guide, whose first furrow is seven cells in" {
  for (from, to, lane) in [
    (point(200.0, 35.0), point(400.0, 35.0), point(380.0, 27.0)),
    (point(400.0, 476.0), point(200.0, 476.0), point(220.0, 484.0)),
    (point(35.0, 150.0), point(35.0, 350.0), point(27.0, 330.0)),
    (point(732.0, 350.0), point(732.0, 150.0), point(740.0, 170.0)),
  ] {
    var garden = Garden()
    track = drag(edit garden, :medium, [from, to])
    expect track.stroke.guide() == :rim and distance(track.last().center, lane) < 2.0
  }
}

test "a hand that leans over the rim keeps its lane until it's 17 cells out" {
  var garden = Garden()
  head = each(Head.all)
  start = point(100.0, head.half_span() + 7.0)
  var track = drag(edit garden, head, [start, point(500.0, -16.0)])
  expect track.stroke.guide() == :rim
  track.go_on(edit garden, point(540.0, -18.0))
  expect track.stroke.guide() is none
}

test "a rake that follows the rim into a corner isn't taken over by the side that it's heading for" {
  var garden = Garden()
  track = drag(edit garden, :medium, [point(740.0, 250.0), point(740.0, 511.0)])
  expect distance(track.last().center, point(740.0, 491.0)) < 1.0
}

test "a rake that follows a stroke isn't held up where that stroke crossed itself" {
  var garden = Garden()
  corners = [(400.0, 60.0), (400.0, 440.0), (100.0, 440.0), (100.0, 250.0), (700.0, 250.0)]
  _ = drag(edit garden, :medium, corners.map(((x, y)) => point(x, y)))
  track = drag(edit garden, :medium, [point(200.0, 200.0), point(370.0, 200.0)])
  expect distance(track.last().center, point(350.0, 200.0)) < 1.0
}

// Pulls a steady hand along a lane. The rake should stay in it, and 20 cells behind the hand.
fn expect_steady(edit garden: Garden, head: Head, from: Point, to: Point) {
  way = (to - from).normalize_or_zero()
  var track = drag(edit garden, head, [from, from + way * 40.0])
  while distance(track.hand, to) > 4.0 {
    track.go_on(edit garden, track.hand + way * 4.0)
    expect distance(track.last().center, track.hand - way * 20.0) < 2.5
  }
}

test "a steady hand keeps the rake in line along any side of the rim, right into either corner" {
  head = each(Head.all)
  gap = 7.0 + head.half_span()
  for (a, b) in [
    (point(0.0, gap), point(767.0, gap)),
    (point(0.0, 511.0 - gap), point(767.0, 511.0 - gap)),
    (point(gap, 0.0), point(gap, 511.0)),
    (point(767.0 - gap, 0.0), point(767.0 - gap, 511.0)),
  ] {
    for corner in [a, b] {
      var garden = Garden()
      expect_steady(edit garden, head, a.mix(b, 0.5), corner)
    }
  }
}

test "a steady hand keeps the rake beside a furrow, at whatever angle its own stroke crosses it" (
  head: Head,
  slant: u8,
  is_above: Bool,
  is_westward: Bool,
) {
  // The stroke comes down through the middle at 30 to 150 degrees, and loops back across itself.
  (crossing, down) = (point(400.0, 200.0), direction(F64(30 + slant % 121).to_radians()))
  foot = crossing + down * 200.0
  loop_back = [point(foot.x, 470.0), point(50.0, 470.0), point(50.0, 200.0), point(740.0, 200.0)]
  var garden = Garden()
  _ = drag(edit garden, head, [crossing - down * 170.0, foot] + loop_back, is_guided: false)

  y = 200.0 + F64(10 * head.teeth) * if is_above { -1.0 } else { 1.0 }
  (west, east) = (point(170.0, y), point(630.0, y))
  if is_westward {
    expect_steady(edit garden, head, east, west)
  } else {
    expect_steady(edit garden, head, west, east)
  }
}
