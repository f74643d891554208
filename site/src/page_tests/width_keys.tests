// The keys for the rake's widths, as someone at the page meets them.
import test_tabs { becomes_true, css, wait }
import ../test_helpers/visitor { Visitor, arrive }

with test_tabs

fn chosen_widths(visitor: Visitor) -> List<Int> {
  [3, 5, 7].filter(teeth => visitor.tab.attribute("{teeth} teeth", "aria-pressed") == "true")
}

// Those of the rows from y = 216 to 296, ten apart, that have a furrow at `x`. The shadow of a
// stroke's last ridge looks like a wall too, but is too short to shade where a floor would be.
fn furrows_at(visitor: Visitor, x: F64) -> List<Int> {
  List.filled_by(9, i => 216 + 10 * i).filter(y => {
    visitor.sees_furrow(x, F64(y)) and visitor.brightness(x, F64(y) - 0.5) < 150
  })
}

const three = [246, 256, 266]
const five = [236, 246, 256, 266, 276]
const seven = [226, 236, 246, 256, 266, 276, 286]

test "between strokes, a width's key does what its button does" {
  set_time_limit(2m)
  visitor = arrive()
  for teeth in [3, 5, 3, 7] {
    visitor.tab.press("{teeth}")
    expect chosen_widths(visitor) == [teeth]
  }

  visitor.drag([(100.0, 256.0), (660.0, 256.0)])
  expect furrows_at(visitor, 380.0) == seven

  // Choosing is no step to undo, and Undo leaves the choice alone.
  for key in ["3", "ctrl+z"] { visitor.tab.press(key) }
  wait(200ms)
  expect furrows_at(visitor, 380.0).is_empty() and chosen_widths(visitor) == [3]
}

test "in the middle of a stroke, a key widens the rake, and one Undo takes all of it back" {
  set_time_limit(2m)
  visitor = arrive()
  visitor.press_at(100.0, 256.0)
  visitor.move_to(400.0, 256.0)
  visitor.tab.press("7")
  visitor.move_to(660.0, 256.0)
  visitor.let_go()
  expect furrows_at(visitor, 350.0) == five and furrows_at(visitor, 410.0) == seven

  visitor.tab.click("Undo")
  wait(200ms)
  expect furrows_at(visitor, 350.0).is_empty() and furrows_at(visitor, 410.0).is_empty()
  expect chosen_widths(visitor) == [7]
  visitor.tab.click("Redo")
  wait(200ms)
  expect furrows_at(visitor, 350.0) == five and furrows_at(visitor, 410.0) == seven
}

test "the keyboard's hand changes width too, while an arrow is held" {
  set_time_limit(2m)
  visitor = arrive()
  tab = visitor.tab
  visitor.move_to(100.0, 256.0)
  tab.press_in(css("canvas"), "space")
  tab.key_down("right")

  // The hand goes 140 cells a second.
  for key in ["3", "7"] {
    wait(1400ms)
    tab.press(key)
  }

  wait(1200ms)
  tab.key_up("right")
  tab.press("space")
  wait(200ms)
  expect furrows_at(visitor, 200.0) == five and furrows_at(visitor, 400.0) == three
  expect furrows_at(visitor, 580.0) == seven
}

test "while the gardener works, a width's key only chooses for later" {
  set_time_limit(3m)
  visitor = arrive()
  visitor.tab.click("Rake it for me")
  wait(2s)
  visitor.tab.press("3")
  wait(2s)
  expect visitor.tab.is_visible("Stop raking")
  expect becomes_true(30s, () => visitor.tab.is_visible("Rake it for me"))

  // Three teeth would leave smooth sand between its rows.
  wait(200ms)
  for top in 380..480 by 10 { expect visitor.sees_furrow_below(400.0, F64(top)) }

  visitor.tab.click("Clear the tray")
  visitor.drag([(100.0, 256.0), (300.0, 256.0)])
  expect furrows_at(visitor, 200.0) == three
}
