import ./grid { cell_at, point }
import ./stroke { Stroke }
import ./terrain { Terrain }
import ./tray { grain_total }
import ../test_helpers/gardens { sides_in, upright_fence }

fn stone_at(x: F64, y: F64) -> Stone { Stone { center: point(x, y), radius: 30.0, seed: 4 } }

test "a stone can't go on another, and a tenth can't go anywhere" {
  var garden = Garden()
  expect garden.set_stone(stone_at(300.0, 200.0)) is none
  expect garden.set_stone(stone_at(370.0, 200.0)) == :stone_in_the_way
  for i in 1..9 {
    expect garden.set_stone(stone_at(F64(i) * 80.0, 400.0)) is none
  }

  expect garden.set_stone(stone_at(600.0, 100.0)) == :too_many_stones
}

test "stones and fences keep clear of each other, and there are at most six fences" {
  var garden = Garden()
  expect garden.set_stone(stone_at(300.0, 200.0)) is none
  expect garden.plant_fence(upright_fence(310.0, 100.0, 300.0)) == :stone_in_the_way
  expect garden.plant_fence(upright_fence(500.0, 100.0, 110.0)) == :too_short
  for i in 0..6 {
    expect garden.plant_fence(upright_fence(500.0 + F64(i), 100.0, 300.0)) is none
  }

  expect garden.plant_fence(upright_fence(100.0, 100.0, 300.0)) == :too_many_fences
  expect garden.set_stone(stone_at(480.0, 200.0)) == :fence_in_the_way
}

// The height from the middle furrow's floor to the ridge beside it.
fn relief(garden: Garden, x: Int) -> Int {
  garden.tray.grains[cell_at(x, 255)] - garden.tray.grains[cell_at(x, 250)]
}

test "the breeze slowly wears away the furrows, except behind a fence" {
  var garden = Garden()
  var stroke = Stroke(0, :medium, Terrain.of(garden, :medium), point(100.0, 250.0))
  stroke.pull(edit garden, point(600.0, 250.0))
  garden.settle_fully()
  expect garden.plant_fence(upright_fence(300.0, 190.0, 310.0)) is none
  fresh = relief(garden, 200)
  sheltered = relief(garden, 340)

  garden.blow(width)
  expect fresh * 8 / 10 < relief(garden, 200) < fresh
  for _ in 0..30 {
    garden.blow(width)
    garden.settle()
  }

  expect relief(garden, 200) < fresh / 8 and relief(garden, 540) < fresh / 8
  expect relief(garden, 340) == sheltered

  // Only the sheltered furrows are left to guide the rake.
  expect not sides_in(garden).is_empty()
  expect sides_in(garden).all(side => 295.0 < side.edge.at.x < 475.0)
  expect garden.tray.grains.sum() == grain_total
}

fn is_too_steep(tray: Tray, a: Int, b: Int, limit: Int) -> Bool {
  tray.is_open(a) and tray.is_open(b) and (tray.grains[a] - tray.grains[b]).abs() > limit
}

test "once the sand has settled, no slope is too steep" (head: Head, path: [(u8, u8); 3]) {
  var garden = Garden()
  expect garden.set_stone(stone_at(120.0, 120.0)) is none
  var stroke = Stroke(0, head, Terrain.of(garden, head), point(10.0, 10.0))
  for (x, y) in path { stroke.pull(edit garden, point(F64(x), F64(y))) }
  garden.settle_fully()
  for y in 0..320 {
    for x in 0..320 {
      cell = cell_at(x, y)
      expect not is_too_steep(garden.tray, cell, cell + 1, 45)
      expect not is_too_steep(garden.tray, cell, cell + width, 45)
      expect not is_too_steep(garden.tray, cell, cell + width + 1, 64)
      expect not is_too_steep(garden.tray, cell + 1, cell + width, 64)
    }
  }
}

test "a step that a stone blocks plows nothing, and one that's clear does" {
  var garden = Garden()
  expect garden.set_stone(stone_at(300.0, 200.0)) is none
  start = Pose { center: point(250.0, 200.0), facing: point(1.0, 0.0) }
  var rake = Rake.lower(:medium, start, garden.tray) else panic("the sand is open")
  before = copy garden.tray

  expect not garden.drag_teeth(edit rake, Pose { ..start, center: point(350.0, 200.0) })
  expect rake.pose == start and garden.tray == before
  expect garden.drag_teeth(edit rake, Pose { ..start, center: point(251.0, 200.0) })
  expect garden.tray.grains[cell_at(251, 200)] < before.grains[cell_at(251, 200)] - 60
}
