test "a stone lies within its reach" (seed: u16, degrees: u16) {
  stone = Stone { center: grid.point(100.0, 100.0), radius: 30.0, seed }
  angle = F64(degrees).to_radians()
  expect 24.0 < stone.radius_at(angle) < stone.reach()
  expect stone.gap_to(stone.outline_at(angle)).abs() < 1e-6
}

fn finds_nearest_edge(seed: u16, degrees: u16, gap: u8) -> Bool {
  stone = Stone { center: grid.point(100.0, 100.0), radius: 30.0, seed }
  place = stone.center + direction(F64(degrees).to_radians()) * (40.0 + F64(gap))
  gaps = List.filled_by(720, i => grid.distance(place, stone.outline_at(F64(i) / 100.0)))
  stone.edge_nearest(place).gap_to(place).is_near(gaps.min() else 0.0, 0.1)
}

test "the nearest edge is as near as any on the outline" (seed: u16, degrees: u16, gap: u8) {
  expect finds_nearest_edge(seed, degrees, gap)
}

// The search is slowest from far off a stone's flattest side.
expect finds_nearest_edge(131, 2, 230)

fn sized(size: u8, seed: u16) -> Stone {
  Stone { center: grid.point(100.3, 99.6), radius: 18.0 + F64(size % 25), seed }
}

test "a stone covers just the cells that lie inside its outline" (size: u8, seed: u16) {
  stone = sized(size, seed)
  edges = List.filled_by(90, i => stone.edge_at(F64(4 * i).to_radians()))
  for y in 45..155 {
    for x in 45..155 {
      beyond = edges.map(edge => edge.gap_to(grid.point(F64(x), F64(y)))).max() else 0.0

      // The edges make a polygon, which is a shade larger than the stone.
      if beyond.abs() > 0.1 { expect stone.covers(grid.cell_at(x, y)) == (beyond < 0.0) }
    }
  }
}

// A lane is kept from 17 cells inside a stone to 61 outside it.
test "the nearest edge is found wherever a hand can be and keep a stone's lane" (
  size: u8,
  seed: u16,
  degrees: u16,
) {
  stone = sized(size, seed)
  outline = List.filled_by(1260, i => stone.outline_at(F64(i) / 200.0))
  for out in 0..115 {
    place = stone.center + direction(F64(degrees).to_radians()) * F64(out)
    gap = outline.map(at => grid.distance(at, place)).min() else 0.0
    found = stone.edge_nearest(place).gap_to(place)
    if F64(out) >= 0.6 * stone.radius {
      expect found.is_near(if stone.gap_to(place) < 0.0 { -gap } else { gap }, 0.15)
    } else {
      // Near the middle it may settle on a further edge, which only lets the lane go sooner.
      expect found < 0.15 - gap
    }
  }
}
