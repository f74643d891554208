// The hand that the keyboard moves.
import test_tabs { css, wait }
import ../test_helpers/visitor { arrive }

with test_tabs

test "the keyboard alone can rake, set a stone and undo" {
  set_time_limit(2m)
  visitor = arrive()
  tab = visitor.tab
  tab.press_in(css("canvas"), "space")
  tab.key_down("right")
  wait(1s)
  tab.key_up("right")
  tab.press("space")
  wait(200ms)

  // The hand starts in the middle of the tray.
  expect visitor.sees_furrow(430.0, 256.0)
  for key in ["s", "space", "space"] { tab.press(key) }
  expect visitor.contents() == "A tray of sand, with 1 stone and 0 fences"
  for key in ["ctrl+z", "ctrl+z", "b"] { tab.press(key) }
  wait(200ms)
  expect visitor.sees_smooth_sand(430.0, 256.0) and tab.is_checked("Breeze")
}

test "someone at the keyboard can see where a fence would start" {
  set_time_limit(2m)
  visitor = arrive()
  bare = visitor.brightness(384.0, 256.0)

  // The hand starts in the middle of the tray, and these arrows bring it back there.
  visitor.tab.press_in(css("canvas"), "f")
  for arrow in ["left", "right"] {
    visitor.tab.key_down(arrow)
    wait(500ms)
    visitor.tab.key_up(arrow)
  }

  wait(200ms)
  expect (visitor.brightness(384.0, 256.0) - bare).abs() > 30
}

test "the keyboard's hand is marked with every tool, up or down, on sand, a stone or the rim" {
  set_time_limit(5m)
  visitor = arrive()
  tab = visitor.tab
  tab.click("Stone")
  visitor.drag([(300.0, 300.0)])
  for tool in ["r", "s", "f", "t"] {
    for (x, y) in [(500.0, 200.0), (300.0, 300.0), (500.0, -10.0)] {
      // The keys take the hand over from where the mouse left it.
      visitor.move_to(x, y)
      tab.press_in(css("canvas"), tool)
      wait(100ms)
      expect not visitor.sees_hand(x, y)
      for key in ["space", "escape"] {
        tab.press(key)
        wait(100ms)
        expect visitor.sees_hand(x, y)
      }
    }
  }
}

test "an arrow that's tapped between two frames still moves the hand" {
  set_time_limit(2m)
  visitor = arrive()
  for _ in 0..10 { visitor.tab.press_in(css("canvas"), "right") }
  wait(500ms)
  expect visitor.sees_hand(414.0, 256.0)
}

test "each arrow moves the hand three cells at once, and on for as long as it's down" {
  set_time_limit(2m)
  visitor = arrive()
  visitor.tab.focus(css("canvas"))
  var x = 384.0, y = 256.0
  for frames in [0, 1, 3] {
    for (arrow, right, down) in [
      ("right", 1.0, 0.0), ("down", 0.0, 1.0), ("left", -1.0, 0.0), ("up", 0.0, -1.0),
    ] {
      visitor.tab.key_down(arrow)
      wait(100ms * frames)
      visitor.tab.key_up(arrow)
      wait(300ms)

      // A frame takes a tenth of a second here, in which the hand goes 14 cells.
      x += right * F64(3 + 14 * frames)
      y += down * F64(3 + 14 * frames)
      expect visitor.sees_hand(x, y)
    }
  }
}

test "the keyboard's hand stops just beyond the rim, where it can put a stone away" {
  set_time_limit(2m)
  visitor = arrive()
  tab = visitor.tab
  visitor.set_stones("Medium", [(200.0, 100.0)])
  visitor.move_to(200.0, 100.0)
  tab.press_in(css("canvas"), "enter")
  tab.key_down("up")
  wait(2s)
  tab.key_up("up")
  expect visitor.sees_hand(200.0, -12.0)
  tab.press("enter")
  expect visitor.contents() == "A tray of sand, with 0 stones and 0 fences"

  tab.press("ctrl+z")
  wait(200ms)
  expect visitor.contents() == "A tray of sand, with 1 stone and 0 fences"
  expect visitor.brightness(200.0, 100.0) < 160
}
