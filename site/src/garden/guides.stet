// Decides which stone, island, furrow or side of the rim the rake lines itself up with.
import ./edge { Edge }
import ./grid { Point }
import ./rake { Head }
import ./shore { Shore }
import ./stone { Stone }

// The rake takes up a guide when the hand comes closer than this to its lane, and keeps it until
// the hand has strayed further than `letting_go`. The difference stops a shaky hand from losing it.
const catching = 18.0
const letting_go = 24.0

// A furrow's mark speaks for this much of the furrow on each side of it.
pub const mark_reach = 5.0

// The sine of about 22 degrees. What meets a lane at a wider angle is cutting across it.
pub const widest_sine = 0.38

pub type Guide = stone(Int) | island(Int) | furrow(stroke: Int) | rim

// A lane goes round a stone or a shore at a steady gap, or straight along the rim. Beside a furrow
// it's known only for a short stretch, since the furrow may bend or end.
pub type Shape = ring(Stone, gap: F64) | coast(Shore, gap: F64) | straight | stretch

// Where the middle of `head` would run, to make even ripples beside a guide. `line` touches it
// beside the rake. A point that's up to `leeway` on its inner side counts as being on it.
pub data Lane { guide: Guide, head: Head, shape: Shape, line: Edge, leeway: F64 = 0.0 }

// This is to the lane itself, and not to `line`, which soon parts from one that curves.
pub fn Lane.distance_to(self, place: Point) -> F64 {
  match @shape {
    :ring(stone, gap) => @beyond_leeway(stone.edge_nearest(place).moved_out(gap).gap_to(place))
    :coast(shore, gap) => @beyond_leeway(shore.gap_to(place) - gap)
    :straight => @beyond_leeway(@line.gap_to(place))
    :stretch => {
      aside = @beyond_leeway(@line.gap_to(place))
      past_end = max((place - @line.at).cross(@line.outward).abs() - mark_reach, 0.0)
      (aside * aside + past_end * past_end).sqrt()
    }
  }
}

fn Lane.beyond_leeway(self, gap: F64) -> F64 { max(gap, max(-gap - @leeway, 0.0)) }

pub fn Lane.whole_cells_to(self, place: Point) -> Int { @distance_to(place).to_int_clamped() }

// Whether this is more of the lane that was followed for the last step. Having the same guide isn't
// enough, since a guide's lanes cross at a corner of the rim, and where a stroke crossed itself.
pub fn Lane.carries_on(self, held: Lane?) -> Bool {
  last = held else return false
  @guide == last.guide and @line.outward.cross(last.line.outward).abs() <= widest_sine
}

pub spec fn is_nearest(lane: Lane, lanes: [Lane], aim: Point) -> Bool {
  every other in lanes { lane.whole_cells_to(aim) <= other.whole_cells_to(aim) }
}

// Chooses the lane to follow for the next step. `aim` is the point that the rake is being drawn
// toward, and `held` is the lane that was followed for the last step.
pub fn choose(lanes: [Lane], aim: Point, hand: Point, held: Lane?) -> Lane? {
  // The rake follows only the nearest guide.
  claim if result is some(lane) {
    is_nearest(lane, lanes, aim) and any offered in lanes { identical(lane, offered) }
  }

  // In a tie, it stays with the lane that it has.
  claim if result is some(lane) and not lane.carries_on(held) {
    every other in lanes {
      not other.carries_on(held) or lane.whole_cells_to(aim) < other.whole_cells_to(aim)
    }
  }

  // It's never held against a hand that has clearly pulled away, or snatched from one that's far
  // off.
  claim if result is some(lane) {
    lane.distance_to(hand) <= 24.0 and (lane.carries_on(held) or lane.distance_to(hand) < 18.0)
  }

  // It's only left free if there's no guide, or if the hand is too far from a nearest one.
  claim if result is none and not lanes.is_empty() {
    any lane in lanes {
      stray = lane.distance_to(hand)
      is_nearest(lane, lanes, aim)
        and not (if lane.carries_on(held) { stray <= 24.0 } else { stray < 18.0 })
    }
  }

  nearest = try lanes.min_by(lane => (lane.whole_cells_to(aim), not lane.carries_on(held)))
  stray = nearest.distance_to(hand)
  is_close = if nearest.carries_on(held) { stray <= letting_go } else { stray < catching }
  if is_close { nearest } else { none }
}
