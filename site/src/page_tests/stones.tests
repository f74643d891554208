// Setting stones, moving them and putting them away.
import test_tabs { css, wait }
import ../test_helpers/visitor { arrive }

with test_tabs

test "a stone is set, circled, moved and put away" {
  set_time_limit(2m)
  visitor = arrive()
  visitor.tab.click("Stone")
  visitor.drag([(300.0, 300.0)])
  expect visitor.contents() == "A tray of sand, with 1 stone and 0 fences"
  expect visitor.brightness(300.0, 300.0) < 160

  visitor.tab.click("Rake")
  visitor.press_at(270.0, 245.0)
  visitor.move_to(320.0, 240.0)
  expect visitor.caption() == "Following a stone."
  visitor.let_go()

  visitor.tab.click("Stone")
  visitor.drag([(300.0, 300.0), (150.0, 150.0)])
  expect visitor.brightness(150.0, 150.0) < 160 and visitor.sees_smooth_sand(300.0, 300.0)
  visitor.drag([(150.0, 150.0), (150.0, -10.0)])
  expect visitor.contents() == "A tray of sand, with 0 stones and 0 fences"
  expect visitor.sees_smooth_sand(150.0, 150.0)
}

test "a stone's long shadow comes and goes with it, and a right click sets no stone" {
  set_time_limit(2m)
  visitor = arrive()
  visitor.tab.type("Light", "20")
  visitor.tab.click("Stone")
  visitor.tab.click("Large")
  visitor.tab.right_click(css("canvas"))
  expect visitor.contents() == "A tray of sand, with 0 stones and 0 fences"
  wait(200ms)

  // This is 165 cells from the stone, which is beyond the sand that it moves.
  sunlit = visitor.brightness(243.0, 182.0)
  visitor.drag([(100.0, 100.0)])
  expect visitor.brightness(243.0, 182.0) < sunlit - 25
  visitor.drag([(100.0, 100.0), (100.0, -10.0)])
  expect visitor.brightness(243.0, 182.0) == sunlit
}

test "a stone can't be set against another, and the page says why" {
  set_time_limit(2m)
  visitor = arrive()
  visitor.tab.click("Stone")
  visitor.drag([(300.0, 300.0)])
  visitor.drag([(350.0, 300.0)])
  expect visitor.tab.is_visible("That's too close to a stone.")
  expect visitor.contents() == "A tray of sand, with 1 stone and 0 fences"
}

test "a stone goes back if Escape, another tool or a cancelled touch interrupts its move" {
  set_time_limit(2m)
  visitor = arrive()
  (tab, canvas) = (visitor.tab, css("canvas"))
  tab.click("Stone")
  visitor.drag([(300.0, 300.0)])
  tab.finger_down(canvas, visitor.pixel(300.0), visitor.pixel(300.0))
  tab.finger_move(canvas, visitor.pixel(100.0), visitor.pixel(100.0))
  tab.cancel_touch()
  for key in ["escape", "r"] {
    visitor.press_at(300.0, 300.0)
    visitor.move_to(100.0, 100.0)
    tab.press(key)
    visitor.let_go()
    expect visitor.brightness(300.0, 300.0) < 160 and visitor.sees_smooth_sand(100.0, 100.0)
  }
}

test "a stone can't be set against a fence, and the page says why" {
  set_time_limit(2m)
  visitor = arrive()
  visitor.plant_fence((300.0, 200.0), (300.0, 400.0))
  visitor.set_stones("Medium", [(320.0, 300.0)])
  expect visitor.tab.is_visible("That's too close to a fence.")
  expect visitor.contents() == "A tray of sand, with 0 stones and 1 fence"
}

test "a tenth stone and a seventh fence are refused, and neither is a step to undo" {
  set_time_limit(3m)
  visitor = arrive()
  visitor.set_stones("Medium", List.filled_by(9, i => (80.0 * F64(i + 1), 100.0)))
  visitor.drag([(400.0, 300.0)])
  expect visitor.tab.is_visible("The tray has room for 9 stones. Drag one off the sand first.")

  for x in 100..=700 by 100 { visitor.plant_fence((F64(x), 250.0), (F64(x), 400.0)) }
  expect visitor.tab.is_visible("There's straw for 6 fences. Click one to pull it up.")
  visitor.tab.click("Undo")
  expect visitor.contents() == "A tray of sand, with 9 stones and 5 fences"
}
