import ./fence { Fence }
import ./grid { cell_at, point }
import ./islands { islands_among }
import ./shore { Shore }
import ./stone { Stone }
import ./tray { grain_total }
import ../test_helpers/gardens { garden_with }
import ../test_helpers/stone_groups { Drawn, horseshoe, pair, scattered, small_twins }

test "the whole pattern leaves no bare sand, and rings the stone" {
  variation = each(0, 3, 7)
  stone = Stone { center: point(300.0, 250.0), radius: 29.0, seed: 5 }
  var garden = garden_with([stone])
  rake_at_once(edit garden, patterns.whole_pattern(garden, variation))
  garden.settle_fully()

  for top in 20..480 by 20 {
    for left in 20..740 by 20 {
      if stone.gap_to(point(F64(left), F64(top))) < 15.0 { continue }
      depths = List.filled_by(144, i => garden.tray.grains[cell_at(left + i % 12, top + i / 12)])
      expect (depths.max() else 0) - (depths.min() else 0) > 100
    }
  }

  for turn in 0..63 {
    edge = stone.edge_nearest(stone.outline_at(F64(turn) / 10.0))
    for furrow in 0..8 {
      floor = grid.cell_nearest(edge.moved_out(7.0 + 10.0 * F64(furrow)).at)
      ridge = grid.cell_nearest(edge.moved_out(12.0 + 10.0 * F64(furrow)).at)
      expect garden.tray.grains[ridge] - garden.tray.grains[floor] > 60
    }
  }

  expect garden.tray.grains.sum() == grain_total
}

test "a pattern can be planned round any stone and fence, and it stays short" (
  seed: u16,
  radius: u8,
  ends: [(u8, u8); 2],
) {
  stone = Stone { center: point(300.0, 300.0), radius: 18.0 + F64(radius % 25), seed }
  var garden = garden_with([stone])
  (from, to) = (point(F64(ends[0].0), F64(ends[0].1)), point(F64(ends[1].0), F64(ends[1].1)))
  _ = garden.plant_fence(Fence.between(from, to))
  expect patterns.whole_pattern(garden, 0).all(pass => pass.path.size < 450)
}

// Has the gardener make these passes, and expects each of its teeth to stay outside every shore.
fn watch(edit garden: Garden, passes: List<Pass>) {
  islands = islands_among(garden.tray.stones, :medium)
  var gardener = Gardener(passes, 0.0)
  while not gardener.is_done() {
    gardener.step(edit garden)
    rake = gardener.stroke?.rake() else continue
    for tooth in 0..rake.head.teeth {
      expect islands.all(island => island.shore.gap_to(rake.head.tooth_at(rake.pose, tooth)) > 2.0)
    }
  }

  garden.settle_fully()
}

// How many furrows go all the way round a shore, counting out from the one that's 7 cells off.
fn unbroken_rings(garden: Garden, shore: Shore) -> Int {
  // These face every way from round the corners, as well as from along the straight parts.
  edges = shore.outline(2.0) + List.filled_by(
    360,
    i => shore.edge_nearest(point(384.0, 256.0) + grid.direction(F64(i).to_radians()) * 200.0),
  )
  var rings = 0
  while edges.all(edge => {
    floor = grid.cell_nearest(edge.moved_out(7.0 + 10.0 * F64(rings)).at)
    ridge = grid.cell_nearest(edge.moved_out(12.0 + 10.0 * F64(rings)).at)
    garden.tray.grains[ridge] - garden.tray.grains[floor] > 60
  }) {
    rings += 1
  }

  rings
}

test "an island gets eight unbroken rings, or five if all its stones are small" {
  set_time_limit(2m)
  seed: u16 = each(0, 1, 2)
  for (stones, rings) in [
    (pair(seed), 8),
    (horseshoe(seed), 8),
    (small_twins(346.0, 422.0, seed), 5),
  ] {
    var garden = garden_with(stones)
    watch(edit garden, patterns.whole_pattern(garden, 3 * seed))
    expect unbroken_rings(garden, Shore.round(stones)) == rings
    expect garden.tray.grains.sum() == 86_507_520
  }
}

test "the gardener puts no tooth inside a shore, whatever stones and fence there are" (
  drawn: [Drawn; 9],
  ends: [(u8, u8); 2],
  variation: u8,
) {
  set_time_limit(2m)
  var garden = garden_with(scattered(drawn))
  [from, to] = ends.map(((x, y)) => point(3.0 * F64(x), 2.0 * F64(y))) else return
  _ = garden.plant_fence(Fence.between(from, to))

  // A third of the passes is enough for one run.
  passes = patterns.whole_pattern(garden, variation % 20)
  watch(edit garden, passes.chunks(3).filter_map(three => three.get(variation % 3)))
}
