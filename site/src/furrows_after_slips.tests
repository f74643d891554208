// Strokes that slip over earlier ones, and are rubbed out again.
import ./garden/garden { Garden }
import ./garden/grid { point }
import ./play { Play }
import ./tools { Kit }
import ./test_helpers/gestures { drag_and_settle, rake_row, rub, runs_true, shaky_row }

fn after(rows: [F64], rubs: [F64]) -> Play {
  var play = Play(Garden(), 0)
  for y in rows { rake_row(edit play, y) }
  for y in rubs { rub(edit play, y) }
  play
}

test "a row guides the rake again once a slip over its last furrow is rubbed out" {
  expect runs_true(after([200.0, 240.0], [236.0, 260.0]), 240.0)
}

test "so does a row that has lost two furrows to the slip, on either side" {
  expect runs_true(after([200.0, 230.0], [226.0, 250.0]), 230.0)
  expect runs_true(after([200.0, 160.0], [164.0, 140.0]), 160.0)
}

test "a slip that's left guides the rake, and rows that are all rubbed out don't" {
  expect runs_true(after([200.0, 240.0], []), 290.0)
  smoothed = after([200.0, 240.0], [180.0, 205.0, 230.0, 255.0])
  expect shaky_row(smoothed, 240.0).all(seen => seen.guide is none)
}

test "a row guides the rake again once a slip that ran into it at a slant is rubbed out" {
  from = each(point(100.0, 280.0), point(380.0, 300.0), point(670.0, 262.0))
  var play = after([200.0], [])
  drag_and_settle(edit play, Kit { is_guided: false }, from, point(500.0, 240.0))
  for y in [236.0, 266.0, 296.0, 326.0] { rub(edit play, y) }
  expect runs_true(play, 240.0)
}
