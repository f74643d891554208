// The light, the sound and the saved picture.
import test_tabs { becomes_true, css, wait }
import ../test_helpers/visitor { arrive, arrive_at_opening }

with test_tabs

test "the light follows its slider" {
  set_time_limit(2m)
  visitor = arrive()
  expect visitor.tab.texts(css("output")) == ["Afternoon"]
  by_day = visitor.brightness(400.0, 300.0)
  visitor.tab.type("Light", "22")
  wait(200ms)
  expect visitor.tab.texts(css("output")) == ["Moonlight"]
  expect visitor.brightness(400.0, 300.0) < by_day - 70
}

test "the light is named for the nearest time of day, or the earlier of two" {
  set_time_limit(2m)
  tab = arrive_at_opening().tab
  for (hour, name) in [
    ("6", "Dawn"),
    ("7.5", "Dawn"),
    ("7.75", "Morning"),
    ("11", "Noon"),
    ("15", "Noon"),
    ("15.25", "Afternoon"),
  ] {
    tab.type("Light", hour)
    expect tab.texts(css("output")) == [name]
  }
}

test "a saved picture is a PNG as large as the tray" {
  set_time_limit(2m)
  tab = arrive_at_opening().tab
  wait(200ms)
  tab.click("Save a picture")
  expect becomes_true(10s, () => tab.downloads().size == 1)
  picture = tab.downloads()[0]
  expect picture.name == "quiet-sand.png" and picture.body[1..4] == "PNG".bytes
  expect "{picture.body.be32(16) else 0}" == (tab.attribute(css("canvas"), "width") else "")
}

test "raking and the breeze go on as usual with the sound on" {
  set_time_limit(2m)
  visitor = arrive()
  expect not visitor.tab.is_checked("Sound")
  visitor.tab.click("Sound")
  visitor.tab.click("Breeze")
  visitor.press_at(100.0, 100.0)
  for x in [160.0, 220.0] {
    visitor.move_to(x, 100.0)
    wait(200ms)
  }

  visitor.let_go()
  expect visitor.tab.is_checked("Sound") and visitor.sees_furrow(150.0, 100.0)
}
