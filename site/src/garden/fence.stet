// A little straw fence, and the calm behind it. The wind always blows toward greater x.
import ./edge { Edge }
import ./grid { Point, distance, inside_rim, is_on_sand }
import ./stone { Stone }

pub const shortest_fence = 16.0
const longest_fence = 240.0

// A fence keeps this far from a stone.
const least_gap = 3.0

// The share of the lee that's perfectly still. The wind picks up again over the rest.
pub const still_share = 0.7

// How much of the wind reaches a place.
pub const full_exposure = 16
pub type Exposure = Int where 0 <= it <= full_exposure

pub data Fence { from: Point, to: Point }

// The fence that runs from one point toward another, as far as its straw and the rim allow.
pub fn Fence.between(start: Point, end: Point) -> Fence {
  from = inside_rim(start, 2.0)
  run = inside_rim(end, 2.0) - from
  Fence { from, to: from + run.normalize_or_zero() * min(run.length(), longest_fence) }
}

// Whether a hand could have drawn this fence. The longest may be a hair over, from rounding.
pub fn Fence.could_be_planted(self) -> Bool {
  [@from, @to].all(end => end.is_finite() and is_on_sand(end))
    and shortest_fence <= @length() <= longest_fence + 0.001
}

pub fn Fence.length(self) -> F64 { distance(@from, @to) }

pub fn Fence.edge_nearest(self, place: Point) -> Edge {
  along = (@to - @from).normalize_or_zero()
  at = @from + along * (place - @from).dot(along).clamp(0.0, @length())
  Edge { at, outward: (place - at).normalize() else along.perpendicular() }
}

pub fn Fence.distance_to(self, place: Point) -> F64 { distance(@edge_nearest(place).at, place) }

pub fn Fence.touches(self, stone: Stone) -> Bool {
  steps = @length().ceil().to_int_clamped(1, 1000)
  for step in 0..=steps {
    if stone.gap_to(@from.mix(@to, F64(step) / F64(steps))) < least_gap { return true }
  }

  false
}

// How far the shelter reaches downwind, at a share of the way along the fence. It's longest in the
// middle, and a fence that lies along the wind gives hardly any.
pub fn Fence.lee_at(self, share: F64) -> F64 {
  min(30.0 + 1.2 * (@to.y - @from.y).abs(), 190.0) * (4.0 * share * (1.0 - share)).sqrt()
}

pub fn Fence.exposure_at(self, place: Point) -> Exposure {
  if not min(@from.y, @to.y) < place.y < max(@from.y, @to.y) { return full_exposure }
  share = (place.y - @from.y) / (@to.y - @from.y)
  behind = place.x - (@from.x + (@to.x - @from.x) * share)
  if behind < 0.0 { return full_exposure }

  windiness = (behind / @lee_at(share) - still_share) / (1.0 - still_share)
  (windiness * F64(full_exposure)).ceil().to_int_clamped(0, full_exposure)
}

// A place gets the shelter of whichever fence gives it most.
pub fn exposure(fences: [Fence], place: Point) -> Exposure {
  claim (result == 0) == fences.any(fence => fence.exposure_at(place) == 0)

  var least: Exposure = full_exposure
  for fence in fences { least = min(least, fence.exposure_at(place)) }
  least
}
