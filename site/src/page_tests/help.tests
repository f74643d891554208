// Opening the help, scrolling it and closing it.
import test_tabs { BrowserTab, becomes_true, css, wait }
import ../test_helpers/visitor { arrive, arrive_at_opening }

with test_tabs

test "the help opens from its button or its key, and closes again" {
  set_time_limit(2m)
  tab = arrive_at_opening().tab
  tab.click("Help")
  expect tab.is_visible("How to rake") and tab.has_text(css("dialog"), "kept in this browser")
  expect tab.has_text(css("dialog"), "are one island")
  for (label, key) in [("Three teeth", "3"), ("Five teeth", "5"), ("Seven teeth", "7")] {
    expect tab.is_visible(label) and tab.texts(css("dialog kbd")).has(key)
  }

  tab.click("Back to the sand")
  expect not tab.is_visible("How to rake")
  tab.press("?")
  expect tab.is_visible("How to rake")
}

fn is_in_view(tab: BrowserTab, target: Str) -> Bool {
  (box, dialog) = (tab.bounding_box(target), tab.bounding_box(css("dialog")))
  dialog.y <= box.y and box.y + box.height <= dialog.y + dialog.height
}

test "on a phone, the help opens at its top" {
  set_time_limit(2m)
  tab = arrive_at_opening().tab
  tab.resize(390, 664)
  tab.click("Help")
  wait(500ms)
  expect is_in_view(tab, css("dialog h2")) and is_in_view(tab, css("dialog p:first-of-type"))
}

test "the help opens at its top every time, on any screen, and the keys scroll and close it" {
  set_time_limit(5m)
  (width, height) = each((390, 664), (1366, 650), (664, 340), (320, 480), (1600, 1000))
  tab = arrive_at_opening().tab
  tab.resize(width, height)
  for (is_by_key, closing_keys) in [(false, "tab enter"), (true, "escape"), (false, "escape")] {
    if is_by_key { tab.press("?") } else { tab.click("Help") }
    wait(500ms)
    expect is_in_view(tab, css("dialog h2")) and is_in_view(tab, css("dialog p:first-of-type"))
    tab.press("end")
    expect becomes_true(5s, () => is_in_view(tab, "Back to the sand"))
    for key in closing_keys.split(' ') { tab.press(key) }
    expect not tab.is_visible("How to rake")
  }
}

test "opening the help ends a stroke, which is then a step to undo" {
  set_time_limit(2m)
  visitor = arrive()
  visitor.press_at(100.0, 256.0)
  visitor.move_to(400.0, 256.0)
  visitor.tab.press("?")
  expect visitor.tab.is_visible("How to rake")
  visitor.tab.press("escape")
  visitor.move_to(600.0, 256.0)
  visitor.let_go()
  expect visitor.sees_furrow(250.0, 256.0) and visitor.sees_smooth_sand(500.0, 256.0)

  for (key, has_furrow) in [("ctrl+z", false), ("ctrl+shift+z", true)] {
    visitor.tab.press(key)
    wait(200ms)
    expect visitor.sees_furrow(250.0, 256.0) == has_furrow
  }
}
