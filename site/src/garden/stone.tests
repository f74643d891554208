test "a stone lies within its reach" (seed: u16, degrees: u16) {
  stone = Stone { center: grid.point(100.0, 100.0), radius: 30.0, seed }
  angle = F64(degrees).to_radians()
  expect 24.0 < stone.radius_at(angle) < stone.reach()
  expect stone.gap_to(stone.outline_at(angle)).abs() < 1e-6
}

fn finds_nearest_edge(seed: u16, degrees: u16, gap: u8) -> Bool {
  stone = Stone { center: grid.point(100.0, 100.0), radius: 30.0, seed }
  place = stone.center + direction(F64(degrees).to_radians()) * (40.0 + F64(gap))
  gaps = List.filled_by(720, i => grid.distance(place, stone.outline_at(F64(i) / 100.0)))
  stone.edge_nearest(place).gap_to(place).is_near(gaps.min() else 0.0, 0.1)
}

test "the nearest edge is as near as any on the outline" (seed: u16, degrees: u16, gap: u8) {
  expect finds_nearest_edge(seed, degrees, gap)
}

// The search is slowest from far off a stone's flattest side.
expect finds_nearest_edge(131, 2, 230)
