import ./garden/grid { cell_at }

const mason = Kit { tool: :stone }

fn drag(edit play: Play, kit: Kit, from: Point, to: Point) -> Refusal? {
  play.press(kit, from)
  play.move_to(kit, to)
  play.release()
}

// There are stones at (200, 200) and (400, 200).
fn with_two_stones() -> Play {
  var play = Play(Garden(), 0)
  for x in [200.0, 400.0] {
    expect drag(edit play, mason, point(x, 200.0), point(x, 200.0)) is none
  }

  play
}

fn centers(play: Play) -> List<Point> { play.garden.tray.stones.map(stone => stone.center) }

test "a stone moves as far as the hand does, wherever it was gripped" {
  var play = with_two_stones()
  expect drag(edit play, mason, point(210.0, 195.0), point(310.0, 395.0)) is none
  expect centers(play) == [point(400.0, 200.0), point(300.0, 400.0)]
  expect play.garden.tray.grains[cell_at(200, 200)] > 150
}

test "a click on a stone disturbs nothing" {
  var play = with_two_stones()
  before = play.garden.tray
  expect drag(edit play, mason, point(200.0, 200.0), point(202.0, 201.0)) is none
  expect play.garden.tray == before
}

test "a stone that's dropped on another goes back, and so does its sand" {
  var play = with_two_stones()
  before = play.garden.tray
  expect drag(edit play, mason, point(200.0, 200.0), point(380.0, 200.0)) == :stone_in_the_way
  expect play.garden.tray == before
}

test "a stone that's dropped off the sand is put away" {
  var play = with_two_stones()
  expect drag(edit play, mason, point(200.0, 200.0), point(200.0, -5.0)) is none
  expect centers(play) == [point(400.0, 200.0)]
}

test "a stone goes back if its move is interrupted" {
  var play = with_two_stones()
  before = play.garden.tray
  play.press(mason, point(200.0, 200.0))
  play.move_to(mason, point(200.0, 400.0))
  play.interrupt()
  expect play.garden.tray == before and not play.is_pressing()
}
