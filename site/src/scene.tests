import ./garden/garden { Garden }
import ./garden/grid { point }
import ./test_helpers/gardens { garden_with, level_fence, upright_fence }
import ./test_helpers/gestures { rake_row, rub }
import ./test_helpers/stone_groups { pair, small_twins }
import ./test_helpers/taut_string { Taut }

fn pull(edit play: Play, from: Point, to: Point) -> List<Point> {
  play.press(Kit {}, from)
  play.move_to(Kit {}, to)
  glints = Scene.of(play, Kit {}, false).glints
  expect play.release() is none
  glints.filter(glint => glint.brightness > 0.0).map(glint => glint.at)
}

test "the glints lie along the guide that's being followed, and nowhere else" {
  var play = Play(Garden(), 0)
  expect pull(edit play, point(100.0, 200.0), point(500.0, 200.0)).is_empty()

  by_furrow = pull(edit play, point(200.0, 255.0), point(300.0, 255.0))
  expect by_furrow.size > 20 and by_furrow.all(at => at.y.is_near(220.0, 0.1))

  by_rim = pull(edit play, point(740.0, 200.0), point(740.0, 300.0))
  expect by_rim.size > 20 and by_rim.all(at => at.x > 762.0)

  play.press(Kit { tool: :stone }, point(400.0, 400.0))
  expect play.release() is none
  by_stone = pull(edit play, point(380.0, 345.0), point(420.0, 345.0))
  expect by_stone.size > 20
  expect by_stone.all(at => play.garden.tray.stones[0].gap_to(at).is_near(3.5, 0.5))
}

test "beside what's left of a row, the glints lie along its last furrow" {
  var play = Play(Garden(), 0)
  for y in [200.0, 240.0] { rake_row(edit play, y) }
  for y in [236.0, 260.0] { rub(edit play, y) }
  glints = pull(edit play, point(200.0, 243.0), point(300.0, 243.0))
  expect glints.size > 20 and glints.all(at => at.y.is_near(210.0, 0.1))
}

test "beside an island, the glints lie along its shore, and cross the gap between its stones" {
  var play = Play(garden_with(pair(0)), 0)
  glints = pull(edit play, point(360.0, 190.0), point(410.0, 200.0))
  string = Taut.round(pair(0))
  expect glints.size > 40 and glints.all(at => string.gap_to(at).is_near(3.5, 0.3))
  expect glints.any(at => pair(0).all(stone => stone.gap_to(at) > 10.0))
}

const mason = Kit { tool: :stone, stone_size: :small }

fn shore_at(edit play: Play, kit: Kit, x: F64, y: F64 = 256.0) -> List<Point> {
  play.move_to(kit, point(x, y))
  Scene.of(play, kit, false).shore.map(glint => glint.at)
}

test "dots go round the island that a carried stone would make, and only then" (seed: u16) {
  large = pair(seed)[0]
  var play = Play(garden_with([large]), seed)
  expect shore_at(edit play, mason, 430.0).is_empty()
  carried = play.next_stone(mason, point(430.0, 256.0))
  play.press(mason, point(600.0, 256.0))
  expect shore_at(edit play, mason, 520.0).is_empty()

  dots = shore_at(edit play, mason, 430.0)
  string = Taut.round([large, carried])
  expect dots.size > 45 and dots.all(at => string.gap_to(at).is_near(3.5, 0.3))
  expect dots.any(at => at.x < 310.0) and dots.any(at => at.x > 445.0)

  // It's too close here.
  expect shore_at(edit play, mason, 405.0).is_empty()
  expect not shore_at(edit play, mason, 430.0).is_empty() and play.release() is none
  expect shore_at(edit play, mason, 430.0).is_empty()
}

test "the dots are for the rake that was last chosen, and a stone that's moved leaves its old place" {
  var play = Play(garden_with(small_twins(346.0, 422.0, 0) + small_twins(100.0, 160.0, 0)), 0)
  play.press(mason, point(422.0, 256.0))
  for (head, furthest) in [(Head.narrow, 410.0), (Head.medium, 430.0), (Head.wide, 450.0)] {
    kit = Kit { ..mason, head }
    dots = shore_at(edit play, kit, furthest - 5.0)
    expect not dots.is_empty() and dots.all(at => at.x > 320.0)
    expect shore_at(edit play, kit, furthest + 10.0).is_empty()
  }
}

test "there are no dots for a stone that's on a fence, or off the sand" {
  stone = Stone { center: point(340.0, 60.0), radius: 42.0, seed: 0 }
  var play = Play(garden_with([stone], [upright_fence(430.0, 100.0, 200.0)]), 0)
  play.press(mason, point(600.0, 60.0))
  expect [10.0, -5.0, 90.0].map(y => shore_at(edit play, mason, 425.0, y).is_empty())
    == [false, true, true]
}

test "the glints stay on the guide as the width changes, and the rake shown is the one that's down" {
  // Beside this fence, seven teeth have no room and no lane.
  var play = Play(garden_with(fences: [level_fence(45.0, 350.0, 500.0)]), 0)
  play.press(Kit { head: :narrow }, point(100.0, 17.0))
  for (x, chosen, shown) in [
    (200.0, Head.medium, Head.medium),
    (210.0, :narrow, :narrow),
    (420.0, :wide, :narrow),
  ] {
    play.move_to(Kit {}, point(x, 17.0))
    play.choose_head(chosen)
    scene = Scene.of(play, Kit { head: chosen }, false)
    expect scene.held is some(:rake(head, _, _)) and head == shown
    expect scene.glints.size > 20 and scene.glints.all(glint => glint.at.y.is_near(2.5, 0.01))
  }
}
