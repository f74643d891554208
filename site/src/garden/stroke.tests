import ./fence { Fence }
import ./grid { cell_at, direction, point }
import ./stone { Stone }
import ./terrain { Terrain }
import ./tray { grain_total, level_depth }
import ../test_helpers/gardens { garden_with, plant, sides_in }
import ../test_helpers/paths { Waver }
import ../test_helpers/stone_groups { arms_of_a_bay }
import ../test_helpers/track { Seen, Track }

const boulder = Stone { center: point(400.0, 250.0), radius: 30.0, seed: 3 }

// What was seen as the hand reached each point of its path. Strokes are numbered from 1.
fn rake_along(edit garden: Garden, path: [Point]) -> List<Seen> {
  var track = Track(edit garden, :medium, path[0])
  for place in path[1..] { track.jump_to(edit garden, place) }
  track.seen
}

// A line from x = 100 to 500, drawn by a hand that wanders up and down.
fn shaky_line(y: F64, shake: F64) -> List<Point> {
  Waver { cells: shake, period: 9.0 }.along(point(100.0, y), point(500.0, y), stride: 4.0)
}

fn shaky_circle(radius: F64) -> List<Point> {
  Waver { cells: 7.0, period: 6.0 }.round(boulder.center, radius)
}

test "in open sand, the rake goes where the hand goes" {
  var garden = Garden()
  seen = rake_along(edit garden, shaky_line(200.0, 10.0))
  expect seen.all(it => it.guide is none)
  expect seen.any(it => it.pose.center.y > 208.0) and seen.any(it => it.pose.center.y < 192.0)
}

test "a shaky hand beside an earlier stroke makes even ripples" {
  var garden = Garden()
  _ = rake_along(edit garden, shaky_line(200.0, 0.0))
  seen = rake_along(edit garden, shaky_line(255.0, 10.0))
  expect seen[..85].all(it => it.guide == :furrow(1) and it.pose.center.y.is_near(250.0, 0.3))

  garden.settle_fully()
  for y in 180..=270 by 10 {
    expect garden.tray.grains[cell_at(300, y)] < level_depth - 50
    expect garden.tray.grains[cell_at(300, y + 5)] > level_depth + 35
  }
}

test "a rake that drifts up to a furrow eases into line, with no jerk" {
  var garden = Garden()
  _ = rake_along(edit garden, shaky_line(200.0, 0.0))
  path = List.filled_by(90, i => point(100.0 + 4.0 * F64(i), max(290.0 - 0.6 * F64(i), 262.0)))
  seen = rake_along(edit garden, path)
  expect seen[0].guide is none and seen[seen.size - 1].pose.center.y.is_near(250.0, 0.3)
  for i in 1..seen.size {
    expect (seen[i].pose.center.y - seen[i - 1].pose.center.y).abs() < 2.2
  }
}

test "a shaky hand makes an even ring round a stone, and then another round that" {
  var garden = garden_with([boulder])
  for (radius, gap) in [(60.0, 27.0), (110.0, 77.0)] {
    for it in rake_along(edit garden, shaky_circle(radius)) {
      expect boulder.edge_nearest(it.pose.center).gap_to(it.pose.center).is_near(gap, 1.5)
    }
  }
}

test "a hand that leans in on a stone keeps the rake in its ring" {
  var garden = garden_with([boulder])
  seen = rake_along(edit garden, shaky_circle(34.0))
  expect seen.all(it => it.guide == :stone(0))
}

test "a shaky hand can go over a stroke again, in the same furrows" {
  var garden = Garden()
  _ = rake_along(edit garden, shaky_line(200.0, 0.0))
  seen = rake_along(edit garden, shaky_line(204.0, 8.0))
  expect seen[..85].all(it => it.pose.center.y.is_near(200.0, 0.3))
}

test "a ring stays with its stone as it crosses straight furrows" {
  var garden = Garden()
  for row in 0..5 {
    _ = rake_along(edit garden, shaky_line(150.0 + 50.0 * F64(row), 0.0))
  }

  expect garden.set_stone(boulder) is none
  expect rake_along(edit garden, shaky_circle(60.0)).all(it => it.guide == :stone(0))
}

test "between two guides, the rake takes the nearer and ignores the other" {
  // The lanes beside these two strokes are at y = 250 and y = 264.
  for (y, guide, lane) in [(254.0, Guide.furrow(1), 250.0), (260.0, Guide.furrow(2), 264.0)] {
    var garden = Garden()
    _ = rake_along(edit garden, shaky_line(200.0, 0.0))
    _ = rake_along(edit garden, shaky_line(314.0, 0.0))
    seen = rake_along(edit garden, shaky_line(y, 0.0))
    expect seen[..85].all(it => it.guide == guide and it.pose.center.y.is_near(lane, 0.1))
  }
}

test "the rake lets go when the hand clearly pulls away, and not before" {
  var garden = Garden()
  _ = rake_along(edit garden, shaky_line(200.0, 0.0))
  path = [point(120.0, 250.0), point(200.0, 250.0), point(260.0, 272.0), point(400.0, 340.0)]
  seen = rake_along(edit garden, path)
  expect seen.map(it => it.guide) == [some(:furrow(1)), some(:furrow(1)), none]
  expect seen[1].pose.center.y.is_near(250.0, 0.3)
  expect distance(seen[2].pose.center, path[3]) < leash + 2.0
}

test "a furrow that has been raked out is no longer a guide" {
  var garden = Garden()
  _ = rake_along(edit garden, shaky_line(200.0, 0.0))
  _ = rake_along(edit garden, [point(300.0, 100.0), point(300.0, 320.0)])
  expect not sides_in(garden).any(side => side.stroke == 1 and 276.0 < side.edge.at.x < 324.0)
}

test "a rake that's pulled straight at a stone goes round it" {
  var garden = garden_with([boulder])
  path = List.filled_by(100, i => point(250.0 + 3.0 * F64(i), 250.0))
  seen = rake_along(edit garden, path)
  expect seen.all(it => boulder.gap_to(it.pose.center) > 23.0)
  expect distance(seen[seen.size - 1].pose.center, path[99]) < leash + 2.0
}

test "a rake goes round a fence, and not through it" {
  straw = Fence { from: point(300.0, 230.0), to: point(330.0, 270.0) }
  var garden = garden_with(fences: [straw])
  seen = rake_along(edit garden, shaky_line(255.0, 0.0))
  expect seen.all(it => straw.distance_to(it.pose.center) > 23.0)
    and seen[seen.size - 1].pose.center.x > 470.0
}

test "in a bay, a rake sticks in a gap that's too narrow, and can be pushed back out" {
  var garden =
    garden_with([boulder, Stone { ..boulder, center: point(400.0, 340.0) }] + arms_of_a_bay())
  var stroke = Stroke(0, :wide, Terrain.of(garden, :wide), point(250.0, 295.0))
  stroke.pull(edit garden, point(550.0, 295.0))
  expect stroke.is_stuck and (stroke.rake()?.pose.center.x else 999.0) < 400.0
  stroke.pull(edit garden, point(200.0, 295.0))
  expect not stroke.is_stuck and (stroke.rake()?.pose.center.x else 999.0) < 225.0
}

test "however the hand moves, no tooth is near a stone and no grain is lost" (
  head: Head,
  start: (u8, u8),
  path: [(u8, u8); 4],
) {
  var garden = garden_with([boulder, Stone { center: point(330.0, 310.0), radius: 18.0, seed: 8 }])
  var stroke =
    Stroke(0, head, Terrain.of(garden, head), point(270.0 + F64(start.0), 130.0 + F64(start.1)))
  for (x, y) in path {
    to = point(270.0 + F64(x), 130.0 + F64(y))
    while distance(stroke.steering.hand.at, to) >= 2.0 {
      stroke.pull(
        edit garden,
        stroke.steering.hand.at + (to - stroke.steering.hand.at).normalize_or_zero() * 1.5,
      )
      rake = stroke.rake() else continue
      for tooth in 0..head.teeth {
        expect garden.tray.stones.all(stone => stone.gap_to(head.tooth_at(rake.pose, tooth)) > 2.0)
      }
    }
  }

  expect garden.tray.grains.sum() == grain_total
}
