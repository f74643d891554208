import ./grid { point }

// Its lee is 150 cells long in the middle, of which 105 are still.
const upright = Fence { from: point(300.0, 200.0), to: point(300.0, 300.0) }

test "it's still behind a fence, and windy in front, beside it and far behind" {
  for fence in [upright, Fence { from: upright.to, to: upright.from }] {
    expect [300.0, 350.0, 404.0].all(x => fence.exposure_at(point(x, 250.0)) == 0)
    expect fence.exposure_at(point(427.0, 250.0)) == 8
    for (x, y) in [(299.0, 250.0), (451.0, 250.0), (310.0, 199.0), (310.0, 301.0)] {
      expect fence.exposure_at(point(x, y)) == full_exposure
    }
  }
}

test "a slanting fence shelters what's behind its own line" {
  slanting = Fence { from: point(200.0, 200.0), to: point(300.0, 300.0) }
  expect slanting.exposure_at(point(225.0, 220.0)) == 0
  expect slanting.exposure_at(point(225.0, 280.0)) == full_exposure
}

test "a fence along the wind shelters nothing" {
  level = Fence { from: point(200.0, 200.0), to: point(300.0, 200.0) }
  expect level.exposure_at(point(310.0, 200.0)) == full_exposure
}

test "a fence stops at the rim, and when its straw runs out" {
  expect Fence.between(point(50.0, 100.0), point(-90.0, 100.0)).to == point(2.0, 100.0)
  expect Fence.between(point(50.0, 100.0), point(700.0, 100.0)).to == point(290.0, 100.0)
}

test "all the sand that the page shades behind a fence is still" (
  from: (u8, u8),
  run: (u8, u8),
  along: u8,
  behind: u8,
) {
  start = point(F64(from.0), F64(from.1))
  end = start + point(F64(run.0) - 128.0, F64(run.1) + 1.0)
  share = (F64(along) + 0.5) / 256.0
  for fence in [Fence { from: start, to: end }, Fence { from: end, to: start }] {
    depth = fence.lee_at(share) * still_share * (F64(behind) + 0.5) / 256.0
    expect fence.exposure_at(fence.from.mix(fence.to, share) + point(depth, 0.0)) == 0
  }
}
