import test_tabs { BrowserTab, becomes_true, css, wait }
import ./test_helpers/visitor { arrive, arrive_at_opening, no_room }

with test_tabs

test "the page opens on a garden that's partly raked, with nothing to undo" {
  set_time_limit(2m)
  visitor = arrive_at_opening()
  wait(3s)
  expect visitor.contents() == "A tray of sand, with 3 stones and 1 fence"
  expect visitor.tab.is_disabled("Undo") and visitor.tab.is_visible("Rake it for me")

  // That is 220 grains in each of 768 by 512 cells.
  expect visitor.tab.is_visible("86,507,520 grains, always")
  expect visitor.sees_smooth_sand(400.0, 80.0)
  expect visitor.sees_furrow_below(400.0, 440.0)
}

test "the gardener stops at a press, and its work can be undone" {
  set_time_limit(2m)
  visitor = arrive()
  visitor.tab.click("Rake it for me")
  wait(3s)
  expect visitor.tab.is_visible("Stop raking")
  visitor.drag([(400.0, 400.0)])
  expect visitor.tab.is_visible("Rake it for me")
  expect visitor.sees_furrow_below(600.0, 35.0)
  visitor.tab.click("Undo")
  wait(200ms)
  expect visitor.sees_smooth_sand(600.0, 40.0)
}

test "each tooth leaves a furrow, and the rake has as many teeth as its button says" {
  set_time_limit(2m)
  visitor = arrive()
  visitor.drag([(100.0, 100.0), (220.0, 100.0)])
  for y in [80.0, 90.0, 100.0, 110.0, 120.0] { expect visitor.sees_furrow(150.0, y) }
  expect visitor.sees_smooth_sand(150.0, 64.0) and visitor.sees_smooth_sand(150.0, 134.0)

  visitor.tab.click("3 teeth")
  visitor.drag([(100.0, 300.0), (220.0, 300.0)])
  for y in [290.0, 300.0, 310.0] { expect visitor.sees_furrow(150.0, y) }
  expect visitor.sees_smooth_sand(150.0, 274.0) and visitor.sees_smooth_sand(150.0, 324.0)
}

test "the rake lines up with a furrow, and lets go when the hand pulls away" {
  set_time_limit(2m)
  visitor = arrive()
  visitor.drag([(100.0, 100.0), (400.0, 100.0)])
  visitor.press_at(110.0, 155.0)
  visitor.move_to(220.0, 165.0)
  expect visitor.caption() == "Following a furrow."
  visitor.move_to(300.0, 230.0)
  expect visitor.caption() == "Following your hand."
  visitor.let_go()
  for y in [130.0, 150.0, 170.0] { expect visitor.sees_furrow(180.0, y) }
}

test "with easing switched off, the rake follows only the hand" {
  set_time_limit(2m)
  visitor = arrive()
  visitor.drag([(100.0, 100.0), (250.0, 100.0)])
  visitor.tab.click("Ease into line")
  visitor.press_at(110.0, 165.0)
  visitor.move_to(220.0, 165.0)
  expect visitor.caption() == "Following your hand."
  visitor.let_go()
  expect visitor.sees_furrow(160.0, 185.0)
}

test "a row across a stone goes round it, and the page doesn't say that there's no room" {
  set_time_limit(2m)
  visitor = arrive_at_opening()
  for button in ["Trowel", "Smooth the whole tray", "Rake"] { visitor.tab.click(button) }
  visitor.press_at(100.0, 245.0)
  for x in [236.0, 450.0] {
    visitor.move_to(x, 245.0)
    expect visitor.caption() == "Following your hand."
  }

  visitor.let_go()
  for y in [225.0, 235.0, 245.0, 255.0, 265.0] { expect visitor.sees_furrow(410.0, y) }
  expect visitor.sees_furrow_below(236.0, 165.0)
}

test "a stone that's fenced in stops the rake, and the page says so until it's backed out" {
  set_time_limit(2m)
  visitor = arrive()
  visitor.tab.click("Stone")
  visitor.drag([(400.0, 250.0)])
  visitor.plant_fence((400.0, 315.0), (400.0, 500.0))
  visitor.plant_fence((400.0, 205.0), (400.0, 10.0))
  for button in ["Rake", "7 teeth"] { visitor.tab.click(button) }
  visitor.press_at(250.0, 295.0)
  visitor.move_to(550.0, 295.0)
  expect visitor.caption() == no_room
  visitor.move_to(200.0, 295.0)
  expect visitor.caption() != no_room
  visitor.let_go()
  expect visitor.sees_furrow(235.0, 295.0) and visitor.sees_smooth_sand(500.0, 295.0)
}

test "a second finger doesn't disturb the first one's stroke" {
  set_time_limit(2m)
  visitor = arrive()
  (tab, canvas) = (visitor.tab, css("canvas"))
  tab.finger_down(canvas, visitor.pixel(100.0), visitor.pixel(100.0))
  tab.finger_down(canvas, visitor.pixel(100.0), visitor.pixel(300.0), finger: 2)
  tab.finger_move(canvas, visitor.pixel(220.0), visitor.pixel(300.0), finger: 2)
  tab.finger_up(finger: 2)
  tab.finger_move(canvas, visitor.pixel(220.0), visitor.pixel(100.0))
  tab.finger_up()
  wait(200ms)
  expect visitor.sees_furrow(150.0, 100.0) and visitor.sees_smooth_sand(150.0, 300.0)
}

test "the light follows its slider" {
  set_time_limit(2m)
  visitor = arrive()
  expect visitor.tab.texts(css("output")) == ["Afternoon"]
  by_day = visitor.brightness(400.0, 300.0)
  visitor.tab.type("Light", "22")
  wait(200ms)
  expect visitor.tab.texts(css("output")) == ["Moonlight"]
  expect visitor.brightness(400.0, 300.0) < by_day - 70
}

test "a stone is set, circled, moved and put away" {
  set_time_limit(2m)
  visitor = arrive()
  visitor.tab.click("Stone")
  visitor.drag([(300.0, 300.0)])
  expect visitor.contents() == "A tray of sand, with 1 stone and 0 fences"
  expect visitor.brightness(300.0, 300.0) < 160

  visitor.tab.click("Rake")
  visitor.press_at(270.0, 245.0)
  visitor.move_to(320.0, 240.0)
  expect visitor.caption() == "Following a stone."
  visitor.let_go()

  visitor.tab.click("Stone")
  visitor.drag([(300.0, 300.0), (150.0, 150.0)])
  expect visitor.brightness(150.0, 150.0) < 160 and visitor.sees_smooth_sand(300.0, 300.0)
  visitor.drag([(150.0, 150.0), (150.0, -10.0)])
  expect visitor.contents() == "A tray of sand, with 0 stones and 0 fences"
  expect visitor.sees_smooth_sand(150.0, 150.0)
}

test "a stone's long shadow comes and goes with it, and a right click sets no stone" {
  set_time_limit(2m)
  visitor = arrive()
  visitor.tab.type("Light", "20")
  visitor.tab.click("Stone")
  visitor.tab.click("Large")
  visitor.tab.right_click(css("canvas"))
  expect visitor.contents() == "A tray of sand, with 0 stones and 0 fences"
  wait(200ms)

  // This is 165 cells from the stone, which is beyond the sand that it moves.
  sunlit = visitor.brightness(243.0, 182.0)
  visitor.drag([(100.0, 100.0)])
  expect visitor.brightness(243.0, 182.0) < sunlit - 25
  visitor.drag([(100.0, 100.0), (100.0, -10.0)])
  expect visitor.brightness(243.0, 182.0) == sunlit
}

test "a stone can't be set against another, and the page says why" {
  set_time_limit(2m)
  visitor = arrive()
  visitor.tab.click("Stone")
  visitor.drag([(300.0, 300.0)])
  visitor.drag([(350.0, 300.0)])
  expect visitor.tab.is_visible("That's too close to a stone.")
  expect visitor.contents() == "A tray of sand, with 1 stone and 0 fences"
}

test "the breeze softens the furrows, but not behind a fence, and stops when it's switched off" {
  set_time_limit(2m)
  visitor = arrive()
  visitor.drag([(100.0, 250.0), (420.0, 250.0)])
  visitor.plant_fence((280.0, 180.0), (280.0, 320.0))
  visitor.tab.click("Rake")
  wait(200ms)
  (exposed, sheltered) = (visitor.contrast(200.0, 250.0), visitor.contrast(350.0, 250.0))

  visitor.tab.click("Breeze")
  wait(14s)
  visitor.tab.click("Breeze")
  wait(500ms)
  softened = visitor.contrast(200.0, 250.0)
  expect exposed / 3 < softened < exposed - 5
  expect visitor.contrast(350.0, 250.0) == sheltered
  wait(5s)
  expect visitor.contrast(200.0, 250.0) == softened
}

test "a drag plants a fence, and a click pulls it up" {
  set_time_limit(2m)
  visitor = arrive()
  visitor.tab.click("Fence")
  visitor.drag([(280.0, 200.0)])
  expect visitor.tab.is_visible("Drag a line to plant a fence.")
  visitor.drag([(280.0, 180.0), (280.0, 320.0)])
  expect visitor.contents() == "A tray of sand, with 0 stones and 1 fence"
  expect visitor.brightness(280.0, 240.0) < 150
  visitor.drag([(283.0, 200.0)])
  expect visitor.contents() == "A tray of sand, with 0 stones and 0 fences"
  expect visitor.sees_smooth_sand(280.0, 240.0)
}

test "the trowel smooths the furrows that it's rubbed over, and they guide the rake no more" {
  set_time_limit(2m)
  visitor = arrive()
  visitor.drag([(100.0, 100.0), (400.0, 100.0)])
  visitor.tab.click("Trowel")
  visitor.drag([(90.0, 85.0), (260.0, 85.0), (260.0, 115.0), (90.0, 115.0)])
  expect visitor.sees_smooth_sand(170.0, 100.0) and visitor.sees_furrow(340.0, 100.0)

  visitor.tab.click("Rake")
  visitor.press_at(110.0, 155.0)
  visitor.move_to(200.0, 155.0)
  expect visitor.caption() == "Following your hand."
  visitor.let_go()

  visitor.tab.click("Trowel")
  visitor.tab.click("Smooth the whole tray")
  wait(200ms)
  expect visitor.sees_smooth_sand(340.0, 100.0)
}

test "a stroke, and clearing the tray, can be undone and redone" {
  set_time_limit(2m)
  visitor = arrive()
  visitor.drag([(100.0, 100.0), (220.0, 100.0)])
  for (button, has_furrow) in [
    ("Undo", false), ("Redo", true), ("Clear the tray", false), ("Undo", true),
  ] {
    visitor.tab.click(button)
    wait(200ms)
    expect visitor.sees_furrow(150.0, 100.0) == has_furrow
  }
}

test "the browser asks before a reload throws a half-raked stroke away" {
  set_time_limit(2m)
  visitor = arrive_at_opening()
  visitor.press_at(100.0, 60.0)
  visitor.move_to(220.0, 60.0)
  visitor.tab.reload()
  expect visitor.tab.browser_messages() == ["Leave site?"]
}

test "the browser asks before leaving exactly when a change isn't kept, even if it's an undo" {
  set_time_limit(5m)
  (tool, length, afterward, is_full, asks) = each(
    ("Rake", 0.0, "Breeze", true, false),
    ("Stone", 0.0, "Rake", true, true),
    ("Fence", 80.0, "Rake", true, true),
    ("Trowel", 80.0, "Undo", true, true),
    ("Trowel", 80.0, "Undo", false, false),
  )

  visitor = arrive_at_opening()
  visitor.tab.set_storage_full(is_full)
  visitor.tab.click(tool)
  visitor.drag([(400.0, 440.0), (400.0 + length, 440.0)])
  visitor.tab.click(afterward)
  wait(2s)
  visitor.tab.reload()
  expect visitor.tab.browser_messages().has("Leave site?") == asks
}

test "the keyboard alone can rake, set a stone and undo" {
  set_time_limit(2m)
  visitor = arrive()
  tab = visitor.tab
  tab.press_in(css("canvas"), "space")
  tab.key_down("right")
  wait(1s)
  tab.key_up("right")
  tab.press("space")
  wait(200ms)

  // The hand starts in the middle of the tray.
  expect visitor.sees_furrow(430.0, 256.0)
  for key in ["s", "space", "space"] { tab.press(key) }
  expect visitor.contents() == "A tray of sand, with 1 stone and 0 fences"
  for key in ["ctrl+z", "ctrl+z", "b"] { tab.press(key) }
  wait(200ms)
  expect visitor.sees_smooth_sand(430.0, 256.0) and tab.is_checked("Breeze")
}

test "someone at the keyboard can see where a fence would start" {
  set_time_limit(2m)
  visitor = arrive()
  bare = visitor.brightness(384.0, 256.0)

  // The hand starts in the middle of the tray, and these arrows bring it back there.
  visitor.tab.press_in(css("canvas"), "f")
  for arrow in ["left", "right"] {
    visitor.tab.key_down(arrow)
    wait(500ms)
    visitor.tab.key_up(arrow)
  }

  wait(200ms)
  expect (visitor.brightness(384.0, 256.0) - bare).abs() > 30
}

test "the keyboard's hand is marked with every tool, up or down, on sand, a stone or the rim" {
  set_time_limit(5m)
  visitor = arrive()
  tab = visitor.tab
  tab.click("Stone")
  visitor.drag([(300.0, 300.0)])
  for tool in ["r", "s", "f", "t"] {
    for (x, y) in [(500.0, 200.0), (300.0, 300.0), (500.0, -10.0)] {
      // The keys take the hand over from where the mouse left it.
      visitor.move_to(x, y)
      tab.press_in(css("canvas"), tool)
      wait(100ms)
      expect not visitor.sees_hand(x, y)
      for key in ["space", "escape"] {
        tab.press(key)
        wait(100ms)
        expect visitor.sees_hand(x, y)
      }
    }
  }
}

test "an arrow that's tapped between two frames still moves the hand" {
  set_time_limit(2m)
  visitor = arrive()
  for _ in 0..10 { visitor.tab.press_in(css("canvas"), "right") }
  wait(500ms)
  expect visitor.sees_hand(414.0, 256.0)
}

test "each arrow moves the hand three cells at once, and on for as long as it's down" {
  set_time_limit(2m)
  visitor = arrive()
  visitor.tab.focus(css("canvas"))
  var x = 384.0, y = 256.0
  for frames in [0, 1, 3] {
    for (arrow, right, down) in [
      ("right", 1.0, 0.0), ("down", 0.0, 1.0), ("left", -1.0, 0.0), ("up", 0.0, -1.0),
    ] {
      visitor.tab.key_down(arrow)
      wait(100ms * frames)
      visitor.tab.key_up(arrow)
      wait(300ms)

      // A frame takes a tenth of a second here, in which the hand goes 14 cells.
      x += right * F64(3 + 14 * frames)
      y += down * F64(3 + 14 * frames)
      expect visitor.sees_hand(x, y)
    }
  }
}

test "a stone goes back if Escape, another tool or a cancelled touch interrupts its move" {
  set_time_limit(2m)
  visitor = arrive()
  (tab, canvas) = (visitor.tab, css("canvas"))
  tab.click("Stone")
  visitor.drag([(300.0, 300.0)])
  tab.finger_down(canvas, visitor.pixel(300.0), visitor.pixel(300.0))
  tab.finger_move(canvas, visitor.pixel(100.0), visitor.pixel(100.0))
  tab.cancel_touch()
  for key in ["escape", "r"] {
    visitor.press_at(300.0, 300.0)
    visitor.move_to(100.0, 100.0)
    tab.press(key)
    visitor.let_go()
    expect visitor.brightness(300.0, 300.0) < 160 and visitor.sees_smooth_sand(100.0, 100.0)
  }
}

test "the help opens from its button or its key, and closes again" {
  set_time_limit(2m)
  tab = arrive_at_opening().tab
  tab.click("Help")
  expect tab.is_visible("How to rake") and tab.has_text(css("dialog"), "kept in this browser")
  expect tab.has_text(css("dialog"), "are one island")
  for (label, key) in [("Three teeth", "3"), ("Five teeth", "5"), ("Seven teeth", "7")] {
    expect tab.is_visible(label) and tab.texts(css("dialog kbd")).has(key)
  }

  tab.click("Back to the sand")
  expect not tab.is_visible("How to rake")
  tab.press("?")
  expect tab.is_visible("How to rake")
}

test "a saved picture is a PNG as large as the tray" {
  set_time_limit(2m)
  tab = arrive_at_opening().tab
  wait(200ms)
  tab.click("Save a picture")
  expect becomes_true(10s, () => tab.downloads().size == 1)
  picture = tab.downloads()[0]
  expect picture.name == "quiet-sand.png" and picture.body[1..4] == "PNG".bytes
  expect "{picture.body.be32(16) else 0}" == (tab.attribute(css("canvas"), "width") else "")
}

test "raking and the breeze go on as usual with the sound on" {
  set_time_limit(2m)
  visitor = arrive()
  expect not visitor.tab.is_checked("Sound")
  visitor.tab.click("Sound")
  visitor.tab.click("Breeze")
  visitor.press_at(100.0, 100.0)
  for x in [160.0, 220.0] {
    visitor.move_to(x, 100.0)
    wait(200ms)
  }

  visitor.let_go()
  expect visitor.tab.is_checked("Sound") and visitor.sees_furrow(150.0, 100.0)
}

test "on a phone the tray is turned on its side, and the rake still goes where the finger does" {
  set_time_limit(2m)
  tab = arrive().tab
  tab.resize(390, 800)
  wait(200ms)
  canvas = css("canvas")
  box = tab.bounding_box(canvas)
  expect box.height > 1.4 * box.width and box.width > 330.0
  expect not tab.overflows_horizontally(css("html"))
  expect tab.bounding_box("Trowel").y + tab.bounding_box("Trowel").height < 800.0

  tab.finger_down(canvas, 100.0, 150.0)
  tab.finger_move(canvas, 100.0, 300.0)
  tab.finger_up()
  wait(200ms)
  darkest_near = List.filled_by(14, x => tab.color_at(canvas, 93.0 + F64(x), 220.0).g).min()
  darkest_far = List.filled_by(14, x => tab.color_at(canvas, 250.0 + F64(x), 220.0).g).min()
  expect (darkest_near else 255) < 140 and (darkest_far else 0) > 160
}

test "clicking and typing at random breaks nothing" {
  set_time_limit(5m)
  tab = arrive_at_opening().tab
  tab.run_random_steps(25)
  expect tab.count(css("canvas")) == 1
}

test "once a slip is rubbed out, the page says that the rake is following what's left of the row" {
  set_time_limit(2m)
  visitor = arrive()
  visitor.tab.click("Ease into line")
  for y in [200.0, 240.0] { visitor.rake_row(y) }
  visitor.tab.click("Trowel")
  for y in [236.0, 260.0] { visitor.drag([(70.0, y), (700.0, y)]) }
  for button in ["Rake", "Ease into line"] { visitor.tab.click(button) }
  visitor.expect_true_row(240.0)
}

fn is_in_view(tab: BrowserTab, target: Str) -> Bool {
  (box, dialog) = (tab.bounding_box(target), tab.bounding_box(css("dialog")))
  dialog.y <= box.y and box.y + box.height <= dialog.y + dialog.height
}

test "on a phone, the help opens at its top" {
  set_time_limit(2m)
  tab = arrive_at_opening().tab
  tab.resize(390, 664)
  tab.click("Help")
  wait(500ms)
  expect is_in_view(tab, css("dialog h2")) and is_in_view(tab, css("dialog p:first-of-type"))
}

test "the help opens at its top every time, on any screen, and the keys scroll and close it" {
  set_time_limit(5m)
  (width, height) = each((390, 664), (1366, 650), (664, 340), (320, 480), (1600, 1000))
  tab = arrive_at_opening().tab
  tab.resize(width, height)
  for (is_by_key, closing_keys) in [(false, "tab enter"), (true, "escape"), (false, "escape")] {
    if is_by_key { tab.press("?") } else { tab.click("Help") }
    wait(500ms)
    expect is_in_view(tab, css("dialog h2")) and is_in_view(tab, css("dialog p:first-of-type"))
    tab.press("end")
    expect becomes_true(5s, () => is_in_view(tab, "Back to the sand"))
    for key in closing_keys.split(' ') { tab.press(key) }
    expect not tab.is_visible("How to rake")
  }
}
