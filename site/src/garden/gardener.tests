import ./fence { Fence }
import ./grid { cell_at, point }
import ./stone { Stone }
import ./tray { grain_total }

test "the whole pattern leaves no bare sand, and rings the stone" {
  variation = each(0, 3, 7)
  var garden = Garden()
  stone = Stone { center: point(300.0, 250.0), radius: 29.0, seed: 5 }
  expect garden.set_stone(stone) is none
  rake_at_once(edit garden, patterns.whole_pattern(garden, variation))
  garden.settle_fully()

  for top in 20..480 by 20 {
    for left in 20..740 by 20 {
      if stone.gap_to(point(F64(left), F64(top))) < 15.0 { continue }
      depths = List.filled_by(144, i => garden.tray.grains[cell_at(left + i % 12, top + i / 12)])
      expect (depths.max() else 0) - (depths.min() else 0) > 100
    }
  }

  for turn in 0..63 {
    edge = stone.edge_nearest(stone.outline_at(F64(turn) / 10.0))
    for furrow in 0..8 {
      floor = grid.cell_nearest(edge.moved_out(7.0 + 10.0 * F64(furrow)).at)
      ridge = grid.cell_nearest(edge.moved_out(12.0 + 10.0 * F64(furrow)).at)
      expect garden.tray.grains[ridge] - garden.tray.grains[floor] > 60
    }
  }

  expect garden.tray.grains.sum() == grain_total
}

test "a pattern can be planned round any stone and fence, and it stays short" (
  seed: u16,
  radius: u8,
  ends: [(u8, u8); 2],
) {
  var garden = Garden()
  stone = Stone { center: point(300.0, 300.0), radius: 18.0 + F64(radius % 25), seed }
  expect garden.set_stone(stone) is none
  (from, to) = (point(F64(ends[0].0), F64(ends[0].1)), point(F64(ends[1].0), F64(ends[1].1)))
  _ = garden.plant_fence(Fence.between(from, to))
  expect patterns.whole_pattern(garden, 0).all(pass => pass.path.size < 450)
}
