// The page as a whole. Each of its parts has its own file in page_tests/.
import test_tabs { css, wait }
import ./test_helpers/visitor { arrive, arrive_at_opening }

with test_tabs

test "the page opens on a garden that's partly raked, with nothing to undo" {
  set_time_limit(2m)
  visitor = arrive_at_opening()
  wait(3s)
  expect visitor.contents() == "A tray of sand, with 3 stones and 1 fence"
  expect visitor.tab.is_disabled("Undo") and visitor.tab.is_visible("Rake it for me")

  // That is 220 grains in each of 768 by 512 cells.
  expect visitor.tab.is_visible("86,507,520 grains, always")
  expect visitor.sees_smooth_sand(400.0, 80.0)
  expect visitor.sees_furrow_below(400.0, 440.0)
}

test "on a phone the tray is turned on its side, and the rake still goes where the finger does" {
  set_time_limit(2m)
  tab = arrive().tab
  tab.resize(390, 800)
  wait(200ms)
  canvas = css("canvas")
  box = tab.bounding_box(canvas)
  expect box.height > 1.4 * box.width and box.width > 330.0
  expect not tab.overflows_horizontally(css("html"))
  expect tab.bounding_box("Trowel").y + tab.bounding_box("Trowel").height < 800.0

  tab.finger_down(canvas, 100.0, 150.0)
  tab.finger_move(canvas, 100.0, 300.0)
  tab.finger_up()
  wait(200ms)
  darkest_near = List.filled_by(14, x => tab.color_at(canvas, 93.0 + F64(x), 220.0).g).min()
  darkest_far = List.filled_by(14, x => tab.color_at(canvas, 250.0 + F64(x), 220.0).g).min()
  expect (darkest_near else 255) < 140 and (darkest_far else 0) > 160
}

test "clicking and typing at random breaks nothing" {
  set_time_limit(5m)
  tab = arrive_at_opening().tab
  tab.run_random_steps(25)
  expect tab.count(css("canvas")) == 1
}
