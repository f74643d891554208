import ./grid { point }

fn facing_east(x: F64, y: F64) -> Pose { Pose { center: point(x, y), facing: point(1.0, 0.0) } }

fn tray_with_a_stone() -> Tray {
  var tray = Tray()
  tray.add_stone(Stone { center: point(200.0, 200.0), radius: 20.0, seed: 0 }, 0)
  tray
}

test "the teeth are evenly spaced across the handle" {
  expect [0, 1, 2].map(tooth => Head.narrow.tooth_at(facing_east(50.0, 70.0), tooth))
    == [point(50.0, 60.0), point(50.0, 70.0), point(50.0, 80.0)]
}

test "a rake can't come down with even its last tooth on a stone" {
  tray = tray_with_a_stone()
  expect Rake.lower(:wide, facing_east(200.0, 245.0), tray) is none
  expect Rake.lower(:narrow, facing_east(200.0, 245.0), tray) is not none
}

test "a rake can't jump a stone, though both ends of the jump are clear" {
  tray = tray_with_a_stone()
  var rake = Rake.lower(:medium, facing_east(100.0, 200.0), tray) else panic("the sand is open")
  expect not rake.move_to(facing_east(300.0, 200.0), tray)
  expect rake.pose == facing_east(100.0, 200.0)
  expect rake.move_to(facing_east(170.0, 200.0), tray)
}
