import ./grid { point }

// Rakes 100 cells in a straight line from `start`.
fn rake_line(edit tray: Tray, start: Point, facing: Point) {
  for step in 0..100 {
    from = Pose { center: start + facing * F64(step), facing }
    _ = plow(edit tray, :narrow, from, Pose { center: from.center + facing, facing })
  }
}

fn rise(tray: Tray, x: Int, y: Int) -> Int { tray.grains[cell_at(x, y)] - level_depth }

test "each tooth leaves a furrow between ridges, and the sand further off is untouched" {
  var tray = Tray()
  rake_line(edit tray, point(100.0, 100.0), point(1.0, 0.0))
  for y in [90, 100, 110] { expect rise(tray, 160, y) < -60 }
  for y in [85, 95, 105, 115] { expect rise(tray, 160, y) > 50 }
  for y in [80, 120] { expect rise(tray, 160, y) == 0 }
}

test "a stroke ends in a heap" {
  var tray = Tray()
  rake_line(edit tray, point(100.0, 100.0), point(1.0, 0.0))
  _ = lift_out(edit tray, :narrow, Pose { center: point(200.0, 100.0), facing: point(1.0, 0.0) })
  expect rise(tray, 204, 100) > 40
}

test "a stroke that ends in furrows like its own leaves them clear" {
  var tray = Tray()
  rake_line(edit tray, point(150.0, 100.0), point(1.0, 0.0))
  rake_line(edit tray, point(100.0, 100.0), point(1.0, 0.0))
  _ = lift_out(edit tray, :narrow, Pose { center: point(200.0, 100.0), facing: point(1.0, 0.0) })
  for x in 190..215 { expect rise(tray, x, 100) < -40 }
}

test "a new stroke wipes out the furrows that it crosses" {
  var tray = Tray()
  rake_line(edit tray, point(100.0, 100.0), point(1.0, 0.0))
  rake_line(edit tray, point(150.0, 50.0), point(0.0, 1.0))
  for y in 80..120 { expect rise(tray, 150, y) < -50 and rise(tray, 155, y) > 50 }
}

test "a step moves only the sand that's by a tooth, and returns an area that holds it" (
  head: Head,
  place: (u8, u8),
  degrees: u16,
  is_backward: Bool,
) {
  var tray = Tray()
  facing = grid.direction(F64(degrees).to_radians())
  to = Pose { center: point(F64(place.0), F64(place.1)) * 0.7, facing }
  from = Pose { ..to, center: to.center - to.turned_if(is_backward).facing }
  area = plow(edit tray, head, from, to)

  teeth = List.filled_by(head.teeth, tooth => head.tooth_at(to, tooth))
  expect tray.grains.any(count => count != level_depth)
  for cell, count in tray.grains {
    if count == level_depth { continue }
    expect area.has(cell) and teeth.any(tip => grid.distance(tip, grid.middle_of(cell)) < 12.0)
  }
}
