// Whose garden is kept when the page is open in two tabs.
import test_tabs { wait }
import ../garden/garden { Garden }
import ../garden/grid { point }
import ../garden/stone { Stone }
import ../test_helpers/gardens { garden_with }
import ../test_helpers/kept_gardens { garden_at_dusk, kept, rows_seen, stored }
import ../test_helpers/packing { pack }
import ../test_helpers/visitor { Visitor, arrive, arrive_at_opening }

with test_tabs

test "two tabs each go on with their own garden, and the one that changed last is kept" {
  set_time_limit(3m)
  first = arrive()
  wait(2s)
  second = arrive_at_opening()
  first.rake_row(100.0)
  wait(2s)
  second.rake_row(300.0)
  wait(2s)
  expect rows_seen(first) == [100.0] and rows_seen(second) == [300.0]
  second.tab.close()
  first.tab.close()
  third = arrive_at_opening()
  wait(200ms)
  expect rows_seen(third) == [300.0]
}

test "if two tabs finish a stroke at about the same moment, one's garden is kept whole" {
  set_time_limit(3m)

  // After a tenth of a second, the first one's sand is still sliding.
  gap = each(0ms, 100ms)
  first = arrive()
  wait(2s)
  second = arrive_at_opening()
  for (visitor, y) in [(first, 100.0), (second, 300.0)] {
    visitor.press_at(100.0, y)
    visitor.move_to(670.0, y)
  }

  first.tab.pointer_up()
  wait(gap)
  second.tab.pointer_up()
  wait(4s)
  first.reload()
  expect rows_seen(first) == [300.0] or (gap == 0ms and rows_seen(first) == [100.0])
}

test "weathering that's waiting in one tab doesn't overwrite a later change in another" {
  set_time_limit(3m)
  first = arrive()
  first.rake_row(100.0)
  wait(6s)
  second = arrive_at_opening()

  // The first gust is kept at once, and the ones after it have to wait.
  before = stored(first)
  first.tab.click("Breeze")
  wait(700ms)
  first.tab.hide()
  expect stored(first) != before
  second.tab.click("Clear the tray")
  wait(11s)
  expect kept(second).garden.tray == Garden().tray
}

test "a tab that's looked at, and refuses a stone, overwrites nothing" {
  set_time_limit(3m)
  first = garden_at_dusk()
  second = arrive_at_opening()
  first.rake_row(100.0)
  wait(4s)
  last = stored(first)
  second.tab.click("Stone")
  second.drag([(400.0, 360.0)])
  expect second.tab.is_visible("That's too close to a stone.")
  second.tab.hide()
  wait(11s)
  second.tab.close()
  expect stored(first) == last
}

// What a new tab opens with: its stones and fences, and its light.
fn found_by_a_new_tab() -> (Text, Text) {
  visitor = arrive_at_opening()
  wait(200ms)
  found = (visitor.contents(), visitor.tab.value("Light"))
  visitor.tab.close()
  found
}

test "an old tab's breeze and light leave a newer garden alone, until a stone is set there" {
  set_time_limit(5m)
  first = arrive()
  first.drag([(100.0, 100.0), (700.0, 100.0)])
  first.tab.click("Breeze")
  wait(1s)
  first.tab.hide()

  second = arrive_at_opening()
  second.tab.click("Stone")
  for x in [200.0, 500.0] { second.drag([(x, 300.0)]) }
  wait(2s)
  second.tab.close()

  first.tab.show()
  wait(20s)
  first.tab.type("Light", "20")
  wait(2s)
  expect found_by_a_new_tab() == ("A tray of sand, with 2 stones and 0 fences", "17.5")

  first.tab.click("Stone")
  first.drag([(400.0, 400.0)])
  wait(2s)
  expect found_by_a_new_tab() == ("A tray of sand, with 1 stone and 0 fences", "20")
}

// A tab with a row at 100, a step to undo and one to redo, and its breeze on.
fn breezy_tab() -> Visitor {
  visitor = arrive()
  for y in [100.0, 200.0] { visitor.rake_row(y) }
  for button in ["Undo", "Breeze"] { visitor.tab.click(button) }
  wait(1s)
  visitor
}

fn garden_with_a_stone() -> List<u8> {
  pack(garden_with([Stone { center: point(200.0, 300.0), radius: 29.0, seed: 1 }]), 9.0)
}

// What someone might do in a tab, and whether it changes the sand, the stones or the fences.
table Deed         | is_a_change: Bool {
  nothing          | false
  move_the_light   | false
  smooth_flat_sand | false
  call_off_a_row   | false
  miss_with_fence  | false
  rake             | true
  smooth_a_row     | true
  plant_a_fence    | true
  undo             | true
  redo             | true
  call_gardener    | true
}

fn carry_out(visitor: Visitor, deed: Deed) {
  tab = visitor.tab
  match deed {
    :nothing => {}
    :move_the_light => tab.type("Light", "12")
    :smooth_flat_sand | :smooth_a_row => {
      tab.click("Trowel")
      visitor.press_at(400.0, if deed == :smooth_a_row { 100.0 } else { 420.0 })
      wait(1s)
      visitor.let_go()
    }
    :call_off_a_row => {
      visitor.press_at(100.0, 300.0)
      visitor.move_to(300.0, 300.0)
      tab.press("ctrl+z")
      visitor.let_go()
    }
    :miss_with_fence | :plant_a_fence => {
      tab.click("Fence")
      visitor.drag([(300.0, 300.0), (300.0, if deed == :plant_a_fence { 400.0 } else { 305.0 })])
    }
    :rake => visitor.rake_row(300.0)
    :undo => tab.click("Undo")
    :redo => tab.click("Redo")
    :call_gardener => {
      tab.click("Rake it for me")
      wait(1s)
      tab.click("Stop raking")
    }
  }
}

test "a newer garden is replaced only by a change to the sand, the stones or the fences" {
  set_time_limit(10m)
  deed = each(Deed.all)
  (visitor, newer) = (breezy_tab(), garden_with_a_stone())
  visitor.tab.store_file("garden", newer)
  wait(500ms)
  carry_out(visitor, deed)
  wait(6s)
  expect (stored(visitor) != newer) == deed.is_a_change

  // After a change, the light is kept again. Before one, it's nothing to lose.
  visitor.tab.type("Light", "20")
  if deed.is_a_change { wait(1s) }
  visitor.reload()
  expect visitor.tab.browser_messages() == []
  expect kept(visitor).hour == if deed.is_a_change { 20.0 } else { 9.0 }
}

test "the light in one tab doesn't replace a stone that another sets at about the same moment" {
  set_time_limit(5m)
  head_start = each(-8ms, -1ms, 0ms, 1ms, 8ms)
  first = arrive()
  wait(2s)
  second = arrive_at_opening()
  second.tab.click("Stone")
  second.press_at(200.0, 300.0)
  if head_start < 0ms {
    second.tab.pointer_up()
    wait(0ms - head_start)
    first.tab.type("Light", "20")
  } else {
    first.tab.type("Light", "20")
    wait(head_start)
    second.tab.pointer_up()
  }

  wait(3s)
  expect kept(first).garden.tray.stones.size == 1
}

// A page that comes back by the Back button is told that its file may have changed, though it
// hasn't.
test "a false alarm of another tab doesn't stop the light from being kept" {
  set_time_limit(2m)
  visitor = arrive()
  wait(1s)
  visitor.tab.store_file("garden", stored(visitor))
  wait(1s)
  visitor.tab.type("Light", "20")
  wait(1s)
  expect kept(visitor).hour == 20.0
}
