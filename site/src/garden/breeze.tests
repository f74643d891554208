import ./garden { Garden }
import ./gardener { rake_at_once }
import ./grid { point, whole_tray }
import ./patterns
import ./rake { Head }
import ./slump { slump }
import ./stone { Stone }
import ../test_helpers/gardens { garden_with, plant }
import ../test_helpers/track { drag }

// How many cells differ from `before`, of those that get this much of the wind.
fn changes(garden: Garden, before: Tray, wind: Exposure) -> Int {
  var count = 0
  for cell in 0..cell_count {
    if garden.tray.grains[cell] == before.grains[cell] { continue }
    if exposure(garden.fences, middle_of(cell)) == wind { count += 1 }
  }

  count
}

// The page lets the sand settle after each few columns. A gust takes two seconds to cross the tray.
fn weather(edit garden: Garden, gusts: Int) {
  for _ in 0..gusts * width / 6 {
    garden.blow(6)
    garden.settle()
  }
}

test "twenty seconds of breeze on the gardener's pattern change no cell behind a fence" {
  set_time_limit(2m)
  var garden = Garden()
  rake_at_once(edit garden, patterns.whole_pattern(garden, 7))
  garden.settle_fully()
  plant(edit garden, Fence { from: point(380.0, 100.0), to: point(390.0, 260.0) })
  before = copy garden.tray

  weather(edit garden, 10)
  expect changes(garden, before, 0) == 0
  expect changes(garden, before, full_exposure) > cell_count * 3 / 4
}

test "whatever furrows run into a shelter, the breeze leaves it alone, and nothing too steep" (
  head: Head,
  path: [(u8, u8); 2],
  slant: u8,
) {
  set_time_limit(2m)
  var garden = garden_with([Stone { center: point(170.0, 120.0), radius: 29.0, seed: 4 }])
  wandering = path.map(((x, y)) => point(F64(x), F64(y)))
  _ = drag(edit garden, head, [point(10.0, 60.0), point(250.0, 60.0)] + wandering)
  garden.settle_fully()
  fence = Fence { from: point(60.0, 20.0), to: point(F64(slant) / 2.0, 220.0) }
  plant(edit garden, fence)
  before = copy garden.tray

  weather(edit garden, 2)
  expect changes(garden, before, 0) == 0 and changes(garden, before, full_exposure) > 0
  var tray = copy garden.tray
  expect not slump(edit tray, whole_tray)
}

test "ridges that are as steep as sand can stand still wear down" {
  var tray = Tray(), changed = Patches()
  for y in 0..height by 8 {
    for x in 0..width {
      for (row, steps) in [(1, 1), (2, 2), (3, 1)] {
        tray.shift(cell_at(x, y + row + 4), cell_at(x, y + row), steps * steepest_side)
      }
    }
  }

  expect not slump(edit tray, whole_tray)
  for x in 0..20 { expect blow(edit tray, edit changed, [], x) }
  expect tray.grains[cell_at(10, 82)] - tray.grains[cell_at(10, 86)] < 3 * steepest_side
}

test "all that a gust changes is redrawn, even at the far end of a slide" {
  var garden = Garden()
  _ = drag(edit garden, :wide, [point(60.0, 20.0), point(60.0, 90.0)], is_guided: false)
  garden.settle_fully()
  _ = garden.drain_changes()
  for _ in 0..110 {
    before = copy garden.tray
    garden.blow(1)
    areas = garden.drain_changes()
    for cell in 0..100 * width {
      expect garden.tray.grains[cell] == before.grains[cell] or areas.any(area => area.has(cell))
    }
  }
}
