import ./grid { point }

const aim = point(0.0, 0.0)
const hand = point(100.0, 0.0)

// A straight lane that's `distance` from the aim, and `stray` from the hand.
fn lane(guide: Guide, distance: F64, stray: F64) -> Lane {
  slant = (stray - distance) / 100.0
  outward = point(slant, (1.0 - slant * slant).sqrt())
  Lane { guide, head: :medium, shape: :straight, line: Edge { at: outward * -distance, outward } }
}

// The lane that's held is the first that its guide offers.
fn chosen(lanes: [Lane], held: Guide?) -> Guide? {
  choose(lanes, aim, hand, lanes.first_where(it => held == it.guide))?.guide
}

expect chosen([], none) is none

test "the nearer guide wins, even over the one that's held" {
  expect chosen([lane(:rim, 9, 9), lane(:stone(0), 4, 4)], :rim) == :stone(0)
}

test "a tie goes to the guide that's held" {
  lanes = [lane(:stone(0), 0, 3), lane(:furrow(2), 0, 3)]
  expect chosen(lanes, :furrow(2)) == :furrow(2)
  expect chosen(lanes, :stone(0)) == :stone(0)
}

test "a tie between two lanes of one guide goes to the one that carries on" {
  level = lane(:rim, 0, 0)
  upright = Lane { ..level, line: Edge { at: aim, outward: point(1.0, 0.0) } }
  for held in [level, upright] { expect choose([level, upright], aim, aim, held) == held }
}

test "a guide is harder to catch than to keep" {
  expect chosen([lane(:rim, 17, 17)], none) == :rim
  expect chosen([lane(:rim, 18, 18)], none) is none
  expect chosen([lane(:rim, 0, 24)], :rim) == :rim
  expect chosen([lane(:rim, 0, 24.1)], :rim) is none
  expect chosen([lane(:rim, 0, 25)], :rim) is none
}

test "pulling away from the nearest guide doesn't hand the rake to a further one" {
  expect chosen([lane(:rim, 0, 30), lane(:furrow(1), 30, 0)], :rim) is none
}

const level_line = Edge { at: point(100.0, 50.0), outward: point(0.0, 1.0) }

test "a straight lane has no end, and its leeway is on the inner side" {
  by_rim = Lane { guide: :rim, head: :medium, shape: :straight, line: level_line, leeway: 20.0 }
  expect [57.0, 50.0, 30.0, 21.0].map(y => by_rim.distance_to(point(700.0, y)))
    == [7.0, 0.0, 0.0, 9.0]
}

test "beyond the end of a furrow's stretch, the distance is to that end" {
  by_furrow = Lane { guide: :furrow(0), head: :medium, shape: :stretch, line: level_line }
  places = [point(105.0, 54.0), point(95.0, 46.0), point(108.0, 54.0), point(65.0, 50.0)]
  expect places.map(place => by_furrow.distance_to(place)) == [4.0, 4.0, 5.0, 30.0]
}
