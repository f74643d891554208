import ./garden { Garden }
import ./grid { cell_at, direction, point }
import ./stone { Stone }
import ../test_helpers/gardens { garden_with, plant, sides_in, upright_fence }
import ../test_helpers/paths { Waver, steady }
import ../test_helpers/track { drag }

test "the middle of a stroke still guides the rake when its edges have been smoothed away" {
  var garden = Garden()
  _ = drag(edit garden, :wide, [point(100.0, 200.0), point(600.0, 200.0)])
  for y in [150.0, 150.0, 250.0, 250.0] { garden.smooth(point(50.0, y), point(650.0, y)) }
  expect garden.tray.grains[cell_at(300, 215)] - garden.tray.grains[cell_at(300, 220)] > 100

  track = drag(edit garden, :medium, [point(200.0, 255.0), point(400.0, 255.0)])
  expect track.stroke.guide() == :furrow(1) and track.last().center.y.is_near(250.0, 0.3)
}

// How far the lower and the higher of its two ridges stand above a row, in the middle of the tray.
fn ridges_beside(garden: Garden, y: Int) -> (Int, Int) {
  floor = [y - 1, y, y + 1].map(row => garden.tray.grains[cell_at(300, row)]).min() else 0
  (above, below) =
    (garden.tray.grains[cell_at(300, y - 5)], garden.tray.grains[cell_at(300, y + 5)])
  (min(above, below) - floor, max(above, below) - floor)
}

fn is_furrow(ridges: (Int, Int)) -> Bool { ridges.0 > 14 and ridges.1 > 28 }

fn is_borderline(ridges: (Int, Int)) -> Bool {
  ridges.0 >= 6 and ridges.1 >= 20 and not is_furrow(ridges)
}

// The rows of the furrows that are plain to see, of a stroke along y = 200.
fn deep_furrows(garden: Garden) -> List<Int> {
  List.filled_by(7, i => 170 + 10 * i).filter(y => ridges_beside(garden, y).0 >= 60)
}

// Draws a rake roughly beside a furrow, on the side that's -1 for above or 1 for below. Returns the
// row that it lined up with.
fn row_followed(take garden: Garden, head: Head, row: Int, side: Int) -> F64 {
  reach = side * 5 * (head.teeth + 1)
  y = F64(row + reach + 7 * side)
  track = drag(edit garden, head, [point(280.0, y), point(320.0, y)])
  expect track.stroke.guide() == :furrow(1)
  track.last().center.y - F64(reach)
}

test "whatever the trowel leaves of a stroke guides the rake, on both sides" (
  first: Head,
  second: Head,
  above: u8,
  below: u8,
) {
  var garden = Garden()
  _ = drag(edit garden, first, [point(200.0, 200.0), point(400.0, 200.0)])
  for y in [135.0 + F64(above % 45), 265.0 - F64(below % 45)] {
    garden.smooth(point(240.0, y), point(360.0, y))
  }

  garden.settle_fully()
  deep = deep_furrows(garden)
  if deep.size < 2 { return }
  for (side, last) in [(-1, deep[0]), (1, deep[deep.size - 1])] {
    followed = row_followed(garden, second, last, side)

    // There may be a fainter furrow or two beyond the last deep one. One that's on the very edge of
    // being too faint guides the rake only in places, so the rake may be between rows.
    rows = [last, last + 10 * side, last + 20 * side]
    if rows.any(row => is_borderline(ridges_beside(garden, row))) {
      expect followed.is_near(F64(rows[1]), 10.3)
    } else {
      expect rows.any(
        row => followed.is_near(F64(row), 0.3) and is_furrow(ridges_beside(garden, row))
      )
    }
  }
}

test "so does the strip that a short fence saves from the breeze" {
  set_time_limit(2m)
  var garden = Garden()
  _ = drag(edit garden, :wide, [point(200.0, 200.0), point(400.0, 200.0)])
  plant(edit garden, upright_fence(262.0, 178.0, 222.0))
  garden.settle_fully()
  garden.blow(30 * grid.width)
  garden.pull_up_fence(0)
  expect deep_furrows(garden) == [190, 200, 210]

  // The strip tapers, from five furrows to three.
  head = each(Head.all)
  expect 179.7 < row_followed(garden, head, 190, -1) < 190.3
  expect 209.7 < row_followed(garden, head, 210, 1) < 220.3
}

test "furrows that run across what's left of a stroke aren't taken for it" (slant: u8) {
  var garden = Garden()
  _ = drag(edit garden, :wide, [point(100.0, 200.0), point(500.0, 200.0)])

  // This comes from above at 45 to 135 degrees, and stops short of the stroke's last furrow.
  (end, down) = (point(300.0, 195.0), direction(F64(45 + slant % 91).to_radians()))
  _ = drag(edit garden, :medium, [end - down * 120.0, end + down * 20.0], is_guided: false)
  for _ in 0..2 { garden.smooth(point(100.0, 230.0), point(500.0, 230.0)) }
  for side in sides_in(garden).filter(it => it.stroke == 1) {
    offset = side.edge.at - end
    expect offset.dot(down) > -3.0 or offset.cross(down).abs() > 20.0
  }
}

fn rub_along(edit garden: Garden, path: [Point]) {
  for i in 1..path.size { garden.smooth(path[i - 1], path[i]) }
  garden.settle_fully()
}

test "a stroke that's rubbed out down its middle guides the rake from within the gap" {
  var garden = Garden()
  _ = drag(edit garden, :wide, [point(100.0, 200.0), point(500.0, 200.0)])
  rub_along(edit garden, [point(80.0, 200.0), point(520.0, 200.0)])
  expect deep_furrows(garden) == [170, 230]
  expect row_followed(garden, :narrow, 230, -1).is_near(230.0, 0.3)
}

test "a row guides the rake on a side where strokes that run across it have ended" {
  var garden = Garden()
  _ = drag(edit garden, :medium, [point(100.0, 200.0), point(500.0, 200.0)])
  for x in [250.0, 300.0, 350.0] {
    drag(edit garden, :medium, [point(x, 320.0), point(x, 190.0)], is_guided: false).stroke
      .finish(edit garden)
  }

  garden.settle_fully()
  expect row_followed(garden, :medium, 200, 1).is_near(200.0, 0.3)
}

test "a ring round a stone guides a shaky hand all the way round, once a slip is rubbed out" {
  set_time_limit(2m)
  (radius, head) = (each(18.0, 42.0), each(Head.all))
  stone = Stone { center: point(384.0, 256.0), radius, seed: 13 }
  var garden = garden_with([stone])
  drag(edit garden, :medium, round(stone, 27.0), is_guided: false).stroke.finish(edit garden)
  drag(edit garden, :medium, round(stone, 67.0), is_guided: false).stroke.finish(edit garden)
  for gap in [65.0, 87.0] { rub_along(edit garden, round(stone, gap)[..127]) }

  // The last furrow that's left is 37 cells from the stone.
  lane = 47.0 + head.half_span()
  path = round(stone, lane, Waver { cells: 5.0, period: 6.0 })
  var track = drag(edit garden, head, path[..10])
  for place in path[10..110] {
    track.go_on(edit garden, place)
    center = track.last().center
    expect track.stroke.guide() == :furrow(1)
    expect stone.edge_nearest(center).gap_to(center).is_near(lane, 1.5)
  }
}

// Goes a little more than once round a stone.
fn round(stone: Stone, gap: F64, waver: Waver = steady) -> List<Point> {
  List.filled_by(150, i => stone.edge_at(F64(i) / 20.0).moved_out(gap + waver.at(i)).at)
}

test "raking the same sand again and again piles up no marks" {
  var garden = Garden(), counts = List<Int>()
  for _ in 0..12 {
    _ = drag(edit garden, :medium, [point(100.0, 200.0), point(300.0, 200.0)], is_guided: false)
    counts.push(garden.furrows.marks().size)
  }

  expect counts.all(count => count == counts[0])
}
