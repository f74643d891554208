// Planting fences, and the breeze that they keep off.
import test_tabs { wait }
import ../test_helpers/visitor { arrive }

with test_tabs

test "a drag plants a fence, and a click pulls it up" {
  set_time_limit(2m)
  visitor = arrive()
  visitor.tab.click("Fence")
  visitor.drag([(280.0, 200.0)])
  expect visitor.tab.is_visible("Drag a line to plant a fence.")
  visitor.drag([(280.0, 180.0), (280.0, 320.0)])
  expect visitor.contents() == "A tray of sand, with 0 stones and 1 fence"
  expect visitor.brightness(280.0, 240.0) < 150
  visitor.drag([(283.0, 200.0)])
  expect visitor.contents() == "A tray of sand, with 0 stones and 0 fences"
  expect visitor.sees_smooth_sand(280.0, 240.0)
}

test "the breeze softens the furrows, but not behind a fence, and stops when it's switched off" {
  set_time_limit(2m)
  visitor = arrive()
  visitor.drag([(100.0, 250.0), (420.0, 250.0)])
  visitor.plant_fence((280.0, 180.0), (280.0, 320.0))
  visitor.tab.click("Rake")
  wait(200ms)
  (exposed, sheltered) = (visitor.contrast(200.0, 250.0), visitor.contrast(350.0, 250.0))

  visitor.tab.click("Breeze")
  wait(14s)
  visitor.tab.click("Breeze")
  wait(500ms)
  softened = visitor.contrast(200.0, 250.0)
  expect exposed / 3 < softened < exposed - 5
  expect visitor.contrast(350.0, 250.0) == sheltered
  wait(5s)
  expect visitor.contrast(200.0, 250.0) == softened
}
