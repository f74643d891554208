import test_tabs { css, wait }
import ./visitor { Visitor, arrive }

with test_tabs

fn contents(visitor: Visitor) -> Text { visitor.tab.name_of(css("canvas")) }

test "while the keyboard carries a stone, the Undo button takes back that stone alone" {
  set_time_limit(2m)
  visitor = arrive()
  visitor.tab.click("Stone")
  visitor.drag([(200.0, 300.0)])
  visitor.move_to(500.0, 300.0)
  visitor.tab.press_in(css("canvas"), "space")
  visitor.tab.click("Undo")
  expect contents(visitor) == "A tray of sand, with 1 stone and 0 fences"
  expect visitor.tab.is_disabled("Redo")
  visitor.tab.click("Undo")
  expect contents(visitor) == "A tray of sand, with 0 stones and 0 fences"
}
