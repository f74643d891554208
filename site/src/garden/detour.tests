import ./garden { Garden }
import ./grid { Point, direction, distance, point }
import ./rake { Head }
import ./stone { Stone }
import ./track { drag, garden_with }
import ./tray { grain_total }

type Radius = Int where 18 <= it <= 42
type Offset = Int where -60 <= it <= 60

// A line that runs across a stone or close by it, with open sand all round.
data Crossing { radius: Radius, seed: u16, degrees: u16, offset: Offset }

const middle = point(384.0, 256.0)

fn Crossing.garden(self) -> Garden {
  garden_with([Stone { center: middle, radius: F64(@radius), seed: @seed }])
}

fn Crossing.way(self) -> Point { direction(F64(@degrees).to_radians()) }

// The hand starts `run_up` cells before the stone, and ends 120 beyond it.
fn Crossing.path(self, run_up: Int, shake: F64 = 0.0, period: F64 = 1.0) -> List<Point> {
  List.filled_by((run_up + 2 * @radius + 120) / 2, i => {
    aside = F64(@offset) + shake * (F64(@seed) + F64(i) / period).sin()
    middle + @way() * F64(2 * i - run_up - @radius) + @way().perpendicular() * aside
  })
}

test "any rake that's pulled straight past any stone sweeps round the nearer side" (
  crossing: Crossing,
  head: Head,
  is_guided: Bool,
  run_up: u8,
) {
  var garden = crossing.garden()
  way = crossing.way()
  track = drag(edit garden, head, crossing.path(50 + Int(run_up) % 100), is_guided)
  expect track.arrives(way) and track.is_one_sweep(way)
  expect track.closest_tooth(garden) > 2.0 and garden.tray.grains.sum() == grain_total
  if crossing.offset.abs() > 5 {
    expect (track.offset_at(middle, way) > 0.0) == (crossing.offset > 0)
  }
}

test "it gets past even if the hand sets out right beside the stone, or on it" (
  crossing: Crossing,
  head: Head,
  is_guided: Bool,
  run_up: u8,
) {
  var garden = crossing.garden()
  track = drag(edit garden, head, crossing.path(50 - Int(run_up) % 80), is_guided)
  expect track.arrives(crossing.way()) and track.closest_tooth(garden) > 2.0
}

test "it gets past however the hand wavers" (
  crossing: Crossing,
  head: Head,
  is_guided: Bool,
  period: u8,
) {
  var garden = crossing.garden()
  track = drag(edit garden, head, crossing.path(100, 8.0, 2.0 + F64(period) / 16.0), is_guided)
  expect track.arrives(crossing.way()) and track.closest_tooth(garden) > 2.0
}
