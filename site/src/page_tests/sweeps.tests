// Going round stones and fences, and being stopped by them, as someone at the page meets it.
import test_tabs
import ../test_helpers/visitor { Visitor, arrive, arrive_at_opening, no_room }

with test_tabs

// Pulls a row, and returns whether the page ever said that there's no room. A key, if there is one,
// is pressed at x = 350.
fn lacks_room(visitor: Visitor, y: F64, key: Str? = none) -> Bool {
  var has_said_so = false
  visitor.press_at(100.0, y)
  for x in 120..=660 by 20 {
    if x == 360 and key is some(name) {
      visitor.move_to(350.0, y)
      visitor.tab.press(name)
    }

    visitor.move_to(F64(x), y)
    if visitor.caption() == no_room { has_said_so = true }
  }

  visitor.let_go()
  has_said_so
}

test "a row along the rim goes below a stone there, and the page never says that there's no room" {
  set_time_limit(3m)
  visitor = arrive()
  visitor.set_stones("Large", [(300.0, 20.0)])
  for button in ["Rake", "7 teeth"] { visitor.tab.click(button) }
  expect not lacks_room(visitor, 16.0)
  expect visitor.sees_furrow_below(300.0, 130.0)
  for y in [17.0, 37.0, 67.0] { expect visitor.sees_furrow(600.0, y) }
}

test "a row gets past the end of a fence, and the page says that there's no room only further in" {
  set_time_limit(3m)
  visitor = arrive()
  visitor.plant_fence((300.0, 200.0), (300.0, 400.0))
  for button in ["Rake", "7 teeth"] { visitor.tab.click(button) }
  expect not lacks_room(visitor, 204.0) and visitor.sees_furrow(600.0, 204.0)
  expect lacks_room(visitor, 300.0) and visitor.sees_smooth_sand(600.0, 300.0)
}

test "a row across a stone goes round it, and the page doesn't say that there's no room" {
  set_time_limit(2m)
  visitor = arrive_at_opening()
  for button in ["Trowel", "Smooth the whole tray", "Rake"] { visitor.tab.click(button) }
  visitor.press_at(100.0, 245.0)
  for x in [236.0, 450.0] {
    visitor.move_to(x, 245.0)
    expect visitor.caption() == "Following your hand."
  }

  visitor.let_go()
  for y in [225.0, 235.0, 245.0, 255.0, 265.0] { expect visitor.sees_furrow(410.0, y) }
  expect visitor.sees_furrow_below(236.0, 165.0)
}

test "a stone that's fenced in stops the rake, and the page says so until it's backed out" {
  set_time_limit(2m)
  visitor = arrive()
  visitor.tab.click("Stone")
  visitor.drag([(400.0, 250.0)])
  visitor.plant_fence((400.0, 315.0), (400.0, 500.0))
  visitor.plant_fence((400.0, 205.0), (400.0, 10.0))
  for button in ["Rake", "7 teeth"] { visitor.tab.click(button) }
  visitor.press_at(250.0, 295.0)
  visitor.move_to(550.0, 295.0)
  expect visitor.caption() == no_room
  visitor.move_to(200.0, 295.0)
  expect visitor.caption() != no_room
  visitor.let_go()
  expect visitor.sees_furrow(235.0, 295.0) and visitor.sees_smooth_sand(500.0, 295.0)
}

test "a row gets past a stone and then a fence's end, and the page never says that there's no room" {
  set_time_limit(3m)
  visitor = arrive()
  visitor.set_stones("Medium", [(300.0, 190.0)])
  visitor.plant_fence((480.0, 200.0), (480.0, 400.0))
  visitor.tab.click("Rake")
  expect not lacks_room(visitor, 202.0) and visitor.sees_furrow(620.0, 202.0)
  expect visitor.sees_furrow_below(300.0, 255.0) and visitor.sees_furrow_below(480.0, 145.0)
}

test "a row along a fence gets past, whether a key narrows the rake there or widens it" {
  set_time_limit(3m)
  visitor = arrive()
  visitor.plant_fence((300.0, 200.0), (400.0, 200.0))
  for (first, second) in [("7", "3"), ("3", "7")] {
    for button in ["Rake", "{first} teeth"] { visitor.tab.click(button) }
    expect not lacks_room(visitor, 202.0, second) and visitor.sees_furrow(600.0, 202.0)
    expect visitor.sees_furrow(600.0, 232.0) == (second == "7")
    visitor.tab.click("Undo")
  }
}
