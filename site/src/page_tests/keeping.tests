// Keeping the garden in the browser, from one visit to the next.
import test_tabs { css, wait }
import ../garden/garden { Garden }
import ../test_helpers/kept_gardens { garden_at_dusk, kept, rows_seen, stored }
import ../test_helpers/packing { spoiled }
import ../test_helpers/visitor { Visitor, arrive, arrive_at_opening }

with test_tabs

// These are on the stone and its shadow, the fence, and the row.
fn glance(visitor: Visitor) -> List<Int> {
  List.filled_by(36, i => {
    (x, y) = [(360.0, 410.0), (94.0, 400.0), (300.0, 190.0)][i / 12]
    visitor.brightness(x + F64(i % 12) * [11.0, 1.0, 1.0][i / 12], y + F64(i % 12))
  })
}

test "a reload shows the garden as it was left, with nothing to undo, and its furrows guide" {
  set_time_limit(3m)
  visitor = garden_at_dusk()
  (tab, look, left) = (visitor.tab, glance(visitor), kept(visitor).garden)
  visitor.reload()
  wait(1s)
  expect tab.browser_messages() == [] and glance(visitor) == look
  expect visitor.contents() == "A tray of sand, with 1 stone and 1 fence"
  expect tab.texts(css("output")) == ["Dusk"]
    and tab.is_disabled("Undo")
    and tab.is_disabled("Redo")

  // Moving the light has the page write out the sand that it now holds.
  tab.type("Light", "17.5")
  wait(2s)
  again = kept(visitor)
  expect again.hour == 17.5
    and again.garden.tray == left.tray
    and again.garden.fences == left.fences
  expect again.garden.tray.grains.sum() == 86_507_520
  visitor.expect_true_row(250.0)
}

test "an undo is kept, and a stone that's being carried is back where it stood" {
  set_time_limit(3m)
  visitor = arrive()
  tab = visitor.tab
  tab.click("Stone")
  visitor.drag([(400.0, 420.0)])
  tab.click("Rake")
  for y in [100.0, 200.0] { visitor.rake_row(y) }
  tab.click("Undo")
  wait(2s)
  for button in ["Stone", "Sound", "Breeze"] { tab.click(button) }
  visitor.press_at(400.0, 420.0)
  visitor.move_to(600.0, 420.0)
  wait(15s)
  visitor.reload()
  expect rows_seen(visitor) == [100.0] and visitor.sees_smooth_sand(250.0, 200.0)
  expect visitor.brightness(400.0, 420.0) < 160 and visitor.sees_smooth_sand(600.0, 420.0)
  expect not tab.is_checked("Breeze") and not tab.is_checked("Sound")
}

test "redo, smoothing, the gardener's work and clearing are each kept within two seconds" {
  set_time_limit(3m)
  visitor = arrive()
  tab = visitor.tab
  visitor.rake_row(100.0)
  tab.click("Trowel")
  for (buttons, is_level) in [
    ("Undo", true),
    ("Redo", false),
    ("Smooth the whole tray", true),
    ("Rake it for me,Stop raking", false),
    ("Clear the tray", true),
  ] {
    for button in buttons.split(',') {
      tab.click(button)
      wait(2s)
    }

    expect (kept(visitor).garden.tray == Garden().tray) == is_level
  }
}

test "the breeze's work is kept at least every ten seconds, and never makes the browser ask" {
  set_time_limit(3m)
  visitor = arrive()
  visitor.rake_row(100.0)
  wait(2s)
  var last = stored(visitor)
  visitor.tab.click("Breeze")
  for _ in 0..2 {
    wait(10s)
    expect stored(visitor) != last
    last = stored(visitor)
  }

  visitor.reload()
  expect visitor.tab.browser_messages() == []

  // Nothing weathers now, and a tab that's only looked at writes nothing.
  wait(11s)
  expect stored(visitor) == last
}

test "someone who has only looked at the opening gets it again, and is told nothing" {
  set_time_limit(2m)
  visitor = arrive_at_opening()
  wait(11s)
  expect visitor.tab.stored_file("garden") is none
  visitor.reload()
  expect visitor.contents() == "A tray of sand, with 3 stones and 1 fence"
  expect not visitor.tab.has_text(css("body"), "kept garden")
}

const unreadable = "Your kept garden couldn't be read, so here's a new one."
const not_kept = "This browser can't keep your garden just now. Save a picture if you like it."

test "a kept garden that's spoiled gives the opening, and the page says so and can be raked" {
  set_time_limit(5m)
  visitor = garden_at_dusk()
  (whole, garden) = (stored(visitor), kept(visitor).garden)
  for packed in [
    whole[..whole.size / 2].list(),
    spoiled(garden, :extra_grain),
    spoiled(garden, :grain_under_stone),
  ] {
    visitor.tab.store_file("garden", packed)
    visitor.reload()
    expect visitor.tab.is_visible(unreadable) and visitor.tab.texts(css("output")) == ["Afternoon"]
    expect visitor.contents() == "A tray of sand, with 3 stones and 1 fence"
    wait(4s)
    expect stored(visitor) == packed

    visitor.drag([(100.0, 27.0), (300.0, 27.0)])
    wait(2s)
    expect visitor.sees_furrow(200.0, 37.0) and kept(visitor).garden.tray.stones.size == 3
  }
}

test "with storage full, the page says so once and the browser asks, and the old garden stays" {
  set_time_limit(3m)
  visitor = arrive()
  visitor.rake_row(100.0)
  wait(2s)
  visitor.tab.set_storage_full(true)
  for y in [200.0, 300.0] {
    visitor.rake_row(y)
    wait(2s)
    expect visitor.tab.screen().split_text(not_kept).list().size == 2
  }

  expect rows_seen(visitor) == [100.0, 200.0, 300.0]
  visitor.reload()
  expect visitor.tab.browser_messages() == ["Leave site?"] and rows_seen(visitor) == [100.0]
}

test "once there's room again, the next change keeps the whole garden" {
  set_time_limit(3m)
  visitor = arrive()
  visitor.tab.set_storage_full(true)
  visitor.rake_row(100.0)
  wait(2s)
  visitor.tab.set_storage_full(false)
  visitor.rake_row(200.0)
  wait(2s)
  visitor.reload()
  expect visitor.tab.browser_messages() == [] and rows_seen(visitor) == [100.0, 200.0]
}

test "the browser asks before a reload throws a half-raked stroke away" {
  set_time_limit(2m)
  visitor = arrive_at_opening()
  visitor.press_at(100.0, 60.0)
  visitor.move_to(220.0, 60.0)
  visitor.tab.reload()
  expect visitor.tab.browser_messages() == ["Leave site?"]
}

test "the browser asks before leaving exactly when a change isn't kept, even if it's an undo" {
  set_time_limit(5m)
  (tool, length, afterward, is_full, asks) = each(
    ("Rake", 0.0, "Breeze", true, false),
    ("Stone", 0.0, "Rake", true, true),
    ("Fence", 80.0, "Rake", true, true),
    ("Trowel", 80.0, "Undo", true, true),
    ("Trowel", 80.0, "Undo", false, false),
  )

  visitor = arrive_at_opening()
  visitor.tab.set_storage_full(is_full)
  visitor.tab.click(tool)
  visitor.drag([(400.0, 440.0), (400.0 + length, 440.0)])
  visitor.tab.click(afterward)
  wait(2s)
  visitor.tab.reload()
  expect visitor.tab.browser_messages().has("Leave site?") == asks
}
