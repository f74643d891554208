// Gives a patch of sand a new shape, using only the grains that are already in it.
import ./grid { Cell, cell_count }
import ./tray { Grains, Tray, grain_total }

// One cell of a shape. A patch seldom holds just the sand that its shape asks for, so each cell
// takes some of what's over, or goes without some of what's lacking, in proportion to its `share`.
pub data Spot { cell: Cell, wanted: F64, share: F64 }

// The spots have to be different cells, and none can be under a stone. Returns false if the sand
// had that shape already.
pub fn mold(edit tray: Tray, spots: [Spot]) -> ignorable Bool {
  claim every cell in 0..cell_count {
    tray.grains[cell] == old tray.grains[cell] or any spot in spots { spot.cell == cell }
  }

  claim identical(tray.stones, old tray.stones)

  counts = fitted_counts(tray, spots)
  if spots.map(spot => tray.grains[spot.cell]) == counts { return false }
  first = spots[0]

  // Loose grains wait in the first cell, on their way from the high places to the low ones.
  for i, spot in spots {
    tray.shift(spot.cell, first.cell, max(tray.grains[spot.cell] - counts[i], 0))
  }

  for i, spot in spots {
    tray.shift(first.cell, spot.cell, max(counts[i] - tray.grains[spot.cell], 0))
  }

  true
}

// How many grains each spot should end up with.
fn fitted_counts(tray: Tray, spots: [Spot]) -> List<Grains> {
  var spare = 0.0, shares = 0.0
  for spot in spots {
    spare += F64(tray.grains[spot.cell]) - spot.wanted
    shares += spot.share
  }

  spare_per_share = if shares > 0.0 { spare / shares } else { 0.0 }

  // What's lost to rounding is carried to the next spot, so that it can't add up to a lump.
  var counts = List<Grains>(), carried = 0.0
  for spot in spots {
    exact = spot.wanted + spot.share * spare_per_share + carried
    count = exact.round().to_int_clamped(0, grain_total)
    carried = exact - F64(count)
    counts.push(count)
  }

  counts
}

test "spare sand is dealt out by shares" {
  var tray = Tray()
  mold(edit tray, [
    Spot { cell: 0, wanted: 100.0, share: 1.0 },
    Spot { cell: 1, wanted: 60.0, share: 0.0 },
    Spot { cell: 2, wanted: 100.0, share: 3.0 },
  ])
  expect tray.grains[..4] == [200, 60, 400, 220]
}
