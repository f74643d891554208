// Raking in open sand, by hand or by the gardener, and smoothing it with the trowel.
import test_tabs { css, wait }
import ../test_helpers/visitor { arrive }

with test_tabs

test "each tooth leaves a furrow, and the rake has as many teeth as its button says" {
  set_time_limit(2m)
  visitor = arrive()
  visitor.drag([(100.0, 100.0), (220.0, 100.0)])
  for y in [80.0, 90.0, 100.0, 110.0, 120.0] { expect visitor.sees_furrow(150.0, y) }
  expect visitor.sees_smooth_sand(150.0, 64.0) and visitor.sees_smooth_sand(150.0, 134.0)

  visitor.tab.click("3 teeth")
  visitor.drag([(100.0, 300.0), (220.0, 300.0)])
  for y in [290.0, 300.0, 310.0] { expect visitor.sees_furrow(150.0, y) }
  expect visitor.sees_smooth_sand(150.0, 274.0) and visitor.sees_smooth_sand(150.0, 324.0)
}

test "the rake lines up with a furrow, and lets go when the hand pulls away" {
  set_time_limit(2m)
  visitor = arrive()
  visitor.drag([(100.0, 100.0), (400.0, 100.0)])
  visitor.press_at(110.0, 155.0)
  visitor.move_to(220.0, 165.0)
  expect visitor.caption() == "Following a furrow."
  visitor.move_to(300.0, 230.0)
  expect visitor.caption() == "Following your hand."
  visitor.let_go()
  for y in [130.0, 150.0, 170.0] { expect visitor.sees_furrow(180.0, y) }
}

test "with easing switched off, the rake follows only the hand" {
  set_time_limit(2m)
  visitor = arrive()
  visitor.drag([(100.0, 100.0), (250.0, 100.0)])
  visitor.tab.click("Ease into line")
  visitor.press_at(110.0, 165.0)
  visitor.move_to(220.0, 165.0)
  expect visitor.caption() == "Following your hand."
  visitor.let_go()
  expect visitor.sees_furrow(160.0, 185.0)
}

test "a second finger doesn't disturb the first one's stroke" {
  set_time_limit(2m)
  visitor = arrive()
  (tab, canvas) = (visitor.tab, css("canvas"))
  tab.finger_down(canvas, visitor.pixel(100.0), visitor.pixel(100.0))
  tab.finger_down(canvas, visitor.pixel(100.0), visitor.pixel(300.0), finger: 2)
  tab.finger_move(canvas, visitor.pixel(220.0), visitor.pixel(300.0), finger: 2)
  tab.finger_up(finger: 2)
  tab.finger_move(canvas, visitor.pixel(220.0), visitor.pixel(100.0))
  tab.finger_up()
  wait(200ms)
  expect visitor.sees_furrow(150.0, 100.0) and visitor.sees_smooth_sand(150.0, 300.0)
}

test "the trowel smooths the furrows that it's rubbed over, and they guide the rake no more" {
  set_time_limit(2m)
  visitor = arrive()
  visitor.drag([(100.0, 100.0), (400.0, 100.0)])
  visitor.tab.click("Trowel")
  visitor.drag([(90.0, 85.0), (260.0, 85.0), (260.0, 115.0), (90.0, 115.0)])
  expect visitor.sees_smooth_sand(170.0, 100.0) and visitor.sees_furrow(340.0, 100.0)

  visitor.tab.click("Rake")
  visitor.press_at(110.0, 155.0)
  visitor.move_to(200.0, 155.0)
  expect visitor.caption() == "Following your hand."
  visitor.let_go()

  visitor.tab.click("Trowel")
  visitor.tab.click("Smooth the whole tray")
  wait(200ms)
  expect visitor.sees_smooth_sand(340.0, 100.0)
}

test "once a slip is rubbed out, the page says that the rake is following what's left of the row" {
  set_time_limit(2m)
  visitor = arrive()
  visitor.tab.click("Ease into line")
  for y in [200.0, 240.0] { visitor.rake_row(y) }
  visitor.tab.click("Trowel")
  for y in [236.0, 260.0] { visitor.drag([(70.0, y), (700.0, y)]) }
  for button in ["Rake", "Ease into line"] { visitor.tab.click(button) }
  visitor.expect_true_row(240.0)
}

test "the gardener stops at a press, and its work can be undone" {
  set_time_limit(2m)
  visitor = arrive()
  visitor.tab.click("Rake it for me")
  wait(3s)
  expect visitor.tab.is_visible("Stop raking")
  visitor.drag([(400.0, 400.0)])
  expect visitor.tab.is_visible("Rake it for me")
  expect visitor.sees_furrow_below(600.0, 35.0)
  visitor.tab.click("Undo")
  wait(200ms)
  expect visitor.sees_smooth_sand(600.0, 40.0)
}

test "near the rim, the rake follows it, and the page says so" {
  set_time_limit(2m)
  visitor = arrive()
  visitor.press_at(100.0, 35.0)
  visitor.move_to(600.0, 35.0)
  expect visitor.caption() == "Following the rim."
  visitor.let_go()
  for y in [17.0, 27.0, 37.0, 47.0] { expect visitor.sees_furrow(400.0, y) }
  expect visitor.sees_smooth_sand(400.0, 62.0)
}

test "README.md's first ring follows its stone all the way round" {
  set_time_limit(2m)
  visitor = arrive()
  visitor.set_stones("Medium", [(384.0, 256.0)])
  visitor.tab.click("Rake")
  visitor.press_at(444.0, 256.0)
  for turn in List.filled_by(15, i => F64(i + 1) / 2.0) {
    visitor.move_to(384.0 + 60.0 * turn.cos(), 256.0 + 60.0 * turn.sin())
    expect visitor.caption() == "Following a stone."
  }

  visitor.let_go()
  expect visitor.sees_furrow_below(384.0, 190.0) and visitor.sees_smooth_sand(384.0, 150.0)
}
