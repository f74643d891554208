// How the head steers past a shore or a fence, to a place beyond it.
//
// Each angle is measured from straight in, so no part of even the longest is behind the head.
import ./approach { Approach, clearance }
import ./flank { Flank }
import ./grid { Point, angle_between, direction }

// `inward` leads from the head straight in toward the thing, and `corners` are the places where it
// may stick out furthest.
pub data Bypass {
  approach: Approach,
  inward: Point,
  corners: List<Point>,
  flank: Flank,
  goal: Point,
}

// Whether the head could go straight to the goal, on the flank that it has taken.
pub fn Bypass.is_clear_on_own_flank(self) -> Bool { @is_clear_on(@flank) }

pub fn Bypass.is_clear_on_either_flank(self) -> Bool {
  @is_clear_on(@flank) or @is_clear_on(@flank.other())
}

// The way that the head should be going. Until it's round, that's past the outermost corner.
pub fn Bypass.heading(self, is_round: Bool) -> Point {
  if is_round { return (@goal - @approach.pose.center).normalize_or_zero() }
  @inward.rotate(direction(@flank.sign * @clearing_angle(@flank)))
}

// How far a place is from straight in, toward a flank.
pub fn Bypass.bearing(self, flank: Flank, place: Point) -> F64 {
  flank.sign * angle_between(@inward, place - @approach.pose.center)
}

fn Bypass.is_clear_on(self, flank: Flank) -> Bool {
  @bearing(flank, @goal) > @clearing_angle(flank)
}

// How far toward a flank the head has to steer, to pass all of the thing at its berth.
fn Bypass.clearing_angle(self, flank: Flank) -> F64 {
  (pose, berth) = (@approach.pose, @approach.berth())
  var widest = 0.0
  for corner in @corners {
    widest = max(widest, @bearing(flank, corner) + clearance(pose, corner, berth))
  }

  widest
}
