import ./grid { point }
import ../test_helpers/stone_groups { Drawn }
import ../test_helpers/taut_string { Taut }

test "the gap to a shore is the gap to a string round its stones" (
  drawn: [Drawn; 4],
  count: u8,
  places: [(u8, u8); 8],
) {
  stones = drawn[..1 + count % 4].map(it => it.stone())
  (shore, string) = (Shore.round(stones), Taut.round(stones))
  for (x, y) in places {
    place = point(3.0 * F64(x), 2.0 * F64(y))
    (edge, gap) = (shore.edge_nearest(place), string.gap_to(place))
    expect string.gap_to(edge.at).abs() < 0.25 and edge.outward.length().is_near(1.0, 1e-9)

    // Inside, the model may settle on a further side.
    expect if gap > 0.0 {
      edge.gap_to(place).is_near(gap, 0.25)
    } else {
      gap - 0.25 < edge.gap_to(place) < 0.25
    }
  }
}

test "the gap between two shores is found to within half a cell" (drawn: [Drawn; 4], split: u8) {
  stones = drawn.map(it => it.stone())
  (some_stones, others) = (stones[..1 + split % 3], stones[1 + split % 3..])
  gap = max(Taut.round(some_stones).gap_between(Taut.round(others)), 0.0)
  (a, b) = (Shore.round(some_stones), Shore.round(others))
  expect a.is_within(b, gap + 0.5) and b.is_within(a, gap + 0.5)
  if gap > 0.5 {
    expect not a.is_within(b, gap - 0.5) and not b.is_within(a, gap - 0.5)
  }
}

fn shore_round(centers: [(F64, F64)]) -> Shore {
  Shore.round(centers.map(((x, y)) => Stone { center: point(x, y), radius: 18.0, seed: 0 }))
}

test "shores that cross, or lie one inside the other, are near though no corner is" {
  across = shore_round([(100.0, 250.0), (700.0, 250.0)])
  expect across.is_within(shore_round([(400.0, 50.0), (400.0, 450.0)]), 30.0)

  wide = shore_round([(50.0, 50.0), (700.0, 50.0), (400.0, 480.0)])
  inner = shore_round([(400.0, 200.0)])
  expect wide.is_within(inner, 30.0) and inner.is_within(wide, 30.0)
}

test "an outline goes evenly all the way round, along the straight parts too" {
  shore = shore_round([(100.0, 250.0), (400.0, 250.0)])
  edges = shore.outline(7.0)
  for i, edge in edges {
    step = edges[(i + 1) % edges.size].at - edge.at
    expect 6.8 < step.length() <= 7.0 and step.dot(edge.outward.perpendicular()) > 0.0
    expect shore.gap_to(edge.moved_out(5.0).at).is_near(5.0, 1e-6)
  }
}
