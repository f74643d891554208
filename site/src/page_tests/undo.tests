// Undo and Redo, by their buttons and their keys.
import test_tabs { css, wait }
import ../tools { Tool }
import ../test_helpers/visitor { arrive }

with test_tabs

test "while the keyboard carries a stone, the Undo button takes back that stone alone" {
  set_time_limit(2m)
  visitor = arrive()
  visitor.tab.click("Stone")
  visitor.drag([(200.0, 300.0)])
  visitor.move_to(500.0, 300.0)
  visitor.tab.press_in(css("canvas"), "space")
  visitor.tab.click("Undo")
  expect visitor.contents() == "A tray of sand, with 1 stone and 0 fences"
  expect visitor.tab.is_disabled("Redo")
  visitor.tab.click("Undo")
  expect visitor.contents() == "A tray of sand, with 0 stones and 0 fences"
}

// What makes the gesture, and what then presses Undo.
type Hands = keys_and_mouse | keys_and_finger | two_fingers

test "in any gesture, the Undo button cancels it, and leaves the steps to undo and redo alone" {
  set_time_limit(10m)
  (hands, has_earlier_step) = each(
    (Hands.keys_and_mouse, true),
    (Hands.keys_and_mouse, false),
    (Hands.keys_and_finger, true),
    (Hands.two_fingers, true),
  )

  // There's a stone at (200, 300), and a second to redo. A reload leaves nothing to undo.
  visitor = arrive()
  (tab, canvas) = (visitor.tab, css("canvas"))
  tab.click("Stone")
  visitor.drag([(200.0, 300.0)])
  if not has_earlier_step {
    wait(1s)
    visitor.reload()
    tab.click("Stone")
  }

  visitor.drag([(600.0, 100.0)])
  tab.click("Undo")

  for tool in Tool.all {
    // The trowel starts on the stone's bank, so that it has something to smooth.
    (x, y) = if tool == :trowel { (240.0, 300.0) } else { (400.0, 400.0) }
    tab.click(tool.label)
    if hands == :two_fingers {
      tab.finger_down(canvas, visitor.pixel(x), visitor.pixel(y))
      tab.finger_move(canvas, visitor.pixel(x + 70.0), visitor.pixel(y))
      tab.finger_down("Undo", 10.0, 10.0, finger: 2)
      tab.finger_up(finger: 2)
      tab.finger_up()
    } else {
      visitor.move_to(x, y)
      tab.press_in(canvas, "space")
      tab.key_down("right")
      wait(500ms)
      tab.key_up("right")
      expect tab.is_enabled("Undo")
      if hands == :keys_and_mouse { tab.click("Undo") } else { tab.tap("Undo") }
      expect tab.is_focused(canvas)
    }

    expect visitor.contents() == "A tray of sand, with 1 stone and 0 fences"
    expect tab.is_enabled("Undo") == has_earlier_step and tab.is_enabled("Redo")
  }

  tab.click("Redo")
  expect visitor.contents() == "A tray of sand, with 2 stones and 0 fences"
  wait(200ms)
  expect visitor.sees_smooth_sand(430.0, 400.0)
}

test "a stroke, and clearing the tray, can be undone and redone" {
  set_time_limit(2m)
  visitor = arrive()
  visitor.drag([(100.0, 100.0), (220.0, 100.0)])
  for (button, has_furrow) in [
    ("Undo", false), ("Redo", true), ("Clear the tray", false), ("Undo", true),
  ] {
    visitor.tab.click(button)
    wait(200ms)
    expect visitor.sees_furrow(150.0, 100.0) == has_furrow
  }
}
