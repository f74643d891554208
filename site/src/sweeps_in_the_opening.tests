// Strokes that are drawn across the stones of the opening garden.
import ./garden/garden { Garden }
import ./garden/grid { cell_nearest, point }
import ./garden/rake { Head }
import ./garden/tray { grain_total }
import ./opening { opening_play }
import ./test_helpers/paths { Waver, east, south }
import ./test_helpers/track { drag }

fn smoothed_opening() -> Garden { opening_play(0).garden.leveled() }

test "a row across the large stone leaves five unbroken furrows round it, and no lumps" {
  var garden = smoothed_opening()
  before = copy garden.tray
  track = drag(edit garden, :medium, [point(100.0, 250.0), point(450.0, 250.0)])
  expect track.arrives(east) and track.is_one_sweep(east)

  garden.settle_fully()
  for pose in track.poses().filter(it => 110.0 < it.center.x < 420.0) {
    for tooth in 0..5 {
      floor = cell_nearest(Head.medium.tooth_at(pose, tooth))
      expect garden.tray.grains[floor] < before.grains[floor] - 30
    }
  }

  // Nothing stands much higher than a ridge on the stone's bank would.
  expect (garden.tray.grains.max() else 0) < (before.grains.max() else 0) + 100
  expect garden.tray.grains.sum() == grain_total
}

test "every row across the large stone gets round it, on the nearer side" {
  set_time_limit(5m)
  (head, is_guided) = (each(Head.all), each(true, false))
  smoothed = smoothed_opening()
  for row in 220..=280 {
    var garden = copy smoothed
    track = drag(edit garden, head, [point(100.0, F64(row)), point(450.0, F64(row))], is_guided)
    expect track.arrives(east) and track.is_one_sweep(east)
    if (row - 250).abs() > 2 {
      expect (track.offset_at(point(236.0, 250.0), east) > 0.0) == (row > 250)
    }
  }
}

test "rows across the small and medium stones arrive, with the handle leading" {
  for (from, to, y) in [(740.0, 430.0, 114.0), (400.0, 740.0, 341.0)] {
    var garden = smoothed_opening()
    track = drag(edit garden, :medium, [point(from, y), point(to, y)])
    way = if from < to { east } else { -east }
    expect track.arrives(way) and track.is_one_sweep(way)
  }
}

test "the rake waits while the hand rests on a stone, and then goes on" {
  var garden = smoothed_opening()
  var track = drag(edit garden, :medium, [point(100.0, 250.0), point(236.0, 250.0)])
  for _ in 0..20 {
    for y in [252.0, 248.0, 250.0] { track.go_on(edit garden, point(236.0, y)) }
  }

  expect track.closest_tooth(garden) > 2.0 and track.last().center.x < 236.0
  track.go_on(edit garden, point(450.0, 250.0))
  expect track.arrives(east) and track.is_one_sweep(east)
}

test "a wavering hand gets the rake round the large stone" {
  period = each(3.0, 5.0, 12.0)
  var garden = smoothed_opening()
  path = Waver { cells: -8.0, period }.along(point(236.0, 90.0), point(236.0, 430.0))
  expect drag(edit garden, :medium, path).arrives(south)
}

test "rows get past the stones through sand that's already raked" {
  set_time_limit(2m)
  var garden = opening_play(0).garden
  for y in [100.0, 150.0, 200.0, 250.0, 300.0, 350.0] {
    track = drag(edit garden, :medium, [point(100.0, y), point(740.0, y)])
    expect not track.was_stuck and track.last().center.x > 710.0 and track.last().facing.x > 0.8
    track.stroke.finish(edit garden)
  }
}
