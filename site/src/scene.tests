import ./garden/garden { Garden }
import ./garden/grid { point }
import ./garden/groups { pair }
import ./garden/string { Taut }
import ./garden/track { garden_with }
import ./rows { rake_row, rub }

fn pull(edit play: Play, from: Point, to: Point) -> List<Point> {
  play.press(Kit {}, from)
  play.move_to(Kit {}, to)
  glints = Scene.of(play, Kit {}, false).glints
  expect play.release() is none
  glints.filter(glint => glint.brightness > 0.0).map(glint => glint.at)
}

test "the glints lie along the guide that's being followed, and nowhere else" {
  var play = Play(Garden(), 0)
  expect pull(edit play, point(100.0, 200.0), point(500.0, 200.0)).is_empty()

  by_furrow = pull(edit play, point(200.0, 255.0), point(300.0, 255.0))
  expect by_furrow.size > 20 and by_furrow.all(at => at.y.is_near(220.0, 0.1))

  by_rim = pull(edit play, point(740.0, 200.0), point(740.0, 300.0))
  expect by_rim.size > 20 and by_rim.all(at => at.x > 762.0)

  play.press(Kit { tool: :stone }, point(400.0, 400.0))
  expect play.release() is none
  by_stone = pull(edit play, point(380.0, 345.0), point(420.0, 345.0))
  expect by_stone.size > 20
  expect by_stone.all(at => play.garden.tray.stones[0].gap_to(at).is_near(3.5, 0.5))
}

test "beside what's left of a row, the glints lie along its last furrow" {
  var play = Play(Garden(), 0)
  for y in [200.0, 240.0] { rake_row(edit play, y) }
  for y in [236.0, 260.0] { rub(edit play, y) }
  glints = pull(edit play, point(200.0, 243.0), point(300.0, 243.0))
  expect glints.size > 20 and glints.all(at => at.y.is_near(210.0, 0.1))
}

test "beside an island, the glints lie along its shore, and cross the gap between its stones" {
  var play = Play(garden_with(pair(0)), 0)
  glints = pull(edit play, point(360.0, 190.0), point(410.0, 200.0))
  string = Taut.round(pair(0))
  expect glints.size > 40 and glints.all(at => string.gap_to(at).is_near(3.5, 0.3))
  expect glints.any(at => pair(0).all(stone => stone.gap_to(at) > 10.0))
}
