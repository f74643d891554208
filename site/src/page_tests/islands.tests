// Islands, as someone at the page meets them.
import test_tabs { becomes_true, css, wait }
import ../test_helpers/visitor { Visitor, arrive }

with test_tabs

// What the page says at the end of a short stroke, which is then taken back.
fn caption_along(visitor: Visitor, from: (F64, F64), to: (F64, F64)) -> Text {
  visitor.tab.click("Rake")
  visitor.press_at(from.0, from.1)
  visitor.move_to(to.0, to.1)
  caption = visitor.caption()
  visitor.tab.press("ctrl+z")
  visitor.let_go()
  caption
}

test "an island follows from the stones as they stand, after Undo, Redo and a reload too" {
  set_time_limit(3m)
  visitor = arrive()
  visitor.set_stones("Medium", [(300.0, 256.0), (480.0, 256.0), (390.0, 256.0)])
  from = (275.0, 200.0)
  to = (310.0, 200.0)
  expect caption_along(visitor, from, to) == "Following an island."

  visitor.tab.click("Stone")
  visitor.drag([(390.0, 256.0), (390.0, -10.0)])
  expect caption_along(visitor, from, to) == "Following a stone."
  for (button, guide) in [("Undo", "an island"), ("Redo", "a stone"), ("Undo", "an island")] {
    visitor.tab.click(button)
    expect caption_along(visitor, from, to) == "Following {guide}."
  }

  wait(2s)
  visitor.reload()
  wait(1s)
  expect caption_along(visitor, from, to) == "Following an island."
}

test "the rake that's chosen decides what's an island, and goes round it with no complaint" {
  set_time_limit(3m)
  visitor = arrive()
  visitor.set_stones("Small", [(346.0, 256.0), (422.0, 256.0)])
  for (teeth, guide) in [("3 teeth", "a stone"), ("5 teeth", "an island")] {
    for button in ["Rake", teeth] { visitor.tab.click(button) }
    expect caption_along(visitor, (325.0, 216.0), (350.0, 216.0)) == "Following {guide}."
  }

  visitor.press_at(384.0, 60.0)
  for y in 100..=460 by 40 {
    visitor.move_to(384.0, F64(y))
    expect visitor.caption() == "Following your hand."
  }
}

// The dots are bluer than sand, stone or shadow ever is. This looks above the pair's gap.
fn sees_dots(visitor: Visitor) -> Bool {
  for x in 392..=398 {
    for y in 210..=234 {
      color = visitor.tab.color_at(css("canvas"), visitor.pixel(F64(x)), visitor.pixel(F64(y)))
      if color.b > color.r + 10 and color.g > 200 { return true }
    }
  }

  false
}

fn saved_picture(visitor: Visitor) -> List<u8> {
  count = visitor.tab.downloads().size
  visitor.tab.press_in("Save a picture", "enter")
  expect becomes_true(10s, () => visitor.tab.downloads().size > count)
  visitor.tab.downloads()[count].body
}

test "dots show the shore that a carried stone would make" {
  set_time_limit(3m)
  visitor = arrive()
  visitor.set_stones("Large", [(340.0, 256.0)])
  visitor.tab.click("Small")
  visitor.press_at(520.0, 256.0)
  wait(200ms)
  expect not sees_dots(visitor)
  visitor.move_to(430.0, 256.0)
  wait(200ms)
  expect sees_dots(visitor)
}

test "a picture that's saved while a stone is carried is the same with a shore as without" {
  set_time_limit(3m)
  visitor = arrive()
  visitor.set_stones("Large", [(340.0, 256.0)])
  visitor.set_stones("Small", [(600.0, 256.0)])
  var pictures = List<List<u8>>()
  wait(10s)
  for (teeth, is_island) in [("3 teeth", false), ("7 teeth", true)] {
    for button in ["Rake", teeth, "Stone"] { visitor.tab.click(button) }
    visitor.press_at(600.0, 256.0)
    visitor.move_to(450.0, 256.0)
    wait(10s)
    pictures.push(saved_picture(visitor))
    wait(300ms)
    expect sees_dots(visitor) == is_island
    visitor.tab.press("ctrl+z")
    visitor.let_go()
  }

  expect pictures[0] == pictures[1]
}

test "a width's key changes the dots for a carried stone, and leaves the stone in the hand" {
  set_time_limit(3m)
  visitor = arrive()
  visitor.tab.press("3")
  visitor.set_stones("Large", [(340.0, 256.0)])
  visitor.tab.click("Small")
  visitor.press_at(600.0, 256.0)
  visitor.move_to(450.0, 256.0)
  wait(200ms)
  expect not sees_dots(visitor)
  visitor.tab.press("7")
  wait(200ms)
  expect sees_dots(visitor) and visitor.tab.attribute("Stone", "aria-pressed") == "true"
  expect visitor.contents() == "A tray of sand, with 1 stone and 0 fences"
  visitor.let_go()
  expect visitor.contents() == "A tray of sand, with 2 stones and 0 fences"
}
