import ./grid { point }

fn lane(guide: Guide, distance: Int, stray: Int) -> Lane {
  Lane { guide, line: Edge { at: point(0.0, 0.0), outward: point(0.0, 1.0) }, distance, stray }
}

fn chosen(lanes: [Lane], held: Guide?) -> Guide? { choose(lanes, held)?.guide }

expect chosen([], none) is none

test "the nearer guide wins, even over the one that's held" {
  expect chosen([lane(:rim, 9, 9), lane(:stone(0), 4, 4)], :rim) == :stone(0)
}

test "a tie goes to the guide that's held" {
  lanes = [lane(:stone(0), 0, 3), lane(:furrow(2), 0, 3)]
  expect chosen(lanes, :furrow(2)) == :furrow(2)
  expect chosen(lanes, :stone(0)) == :stone(0)
}

test "a guide is harder to catch than to keep" {
  expect chosen([lane(:rim, 17, 17)], none) == :rim
  expect chosen([lane(:rim, 18, 18)], none) is none
  expect chosen([lane(:rim, 0, 24)], :rim) == :rim
  expect chosen([lane(:rim, 0, 25)], :rim) is none
}

test "pulling away from the nearest guide doesn't hand the rake to a further one" {
  expect chosen([lane(:rim, 0, 30), lane(:furrow(1), 30, 0)], :rim) is none
}
