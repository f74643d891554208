// Decides which stone, furrow or side of the rim the rake lines itself up with.
import ./edge { Edge }

// The rake takes up a guide when the hand comes this close to its lane, and keeps it until the hand
// has strayed further than `letting_go`. The difference stops a shaky hand from losing it.
pub const catching = 17
pub const letting_go = 24

pub type Guide = stone(Int) | furrow(stroke: Int) | rim

// The line that the middle of the rake would follow to make even ripples beside a guide. `distance`
// is how far the rake is from it, and `stray` is how far the hand is. Both are in whole cells.
pub data Lane { guide: Guide, line: Edge, distance: Int, stray: Int }

// Chooses the lane to follow for the next step. `held` is the guide that was followed for the last.
pub fn choose(lanes: [Lane], held: Guide?) -> Lane? {
  // The rake follows only the nearest guide.
  claim if result is some(lane) {
    any nearest in lanes { identical(lane, nearest) }
  }

  claim if result is some(lane) {
    every other in lanes { lane.distance <= other.distance }
  }

  // It's never held against a hand that has clearly pulled away, or snatched from one that's far
  // off.
  claim if result is some(lane) {
    lane.stray <= if held == lane.guide { letting_go } else { catching }
  }

  // It's only left free if there's no guide, or if the hand is too far from a nearest one.
  claim if result is none and not lanes.is_empty() {
    any lane in lanes {
      (every other in lanes { lane.distance <= other.distance })
        and lane.stray > if held == lane.guide { letting_go } else { catching }
    }
  }

  // In a tie, the rake stays with the guide that it has.
  nearest = try lanes.min_by(lane => (lane.distance, held != lane.guide))
  limit = if held == nearest.guide { letting_go } else { catching }
  if nearest.stray <= limit { nearest } else { none }
}
