// The way round the open flank of a stone or an island, when the hand goes through a pinch on the
// other.
//
// The rake follows the shore as in any rounding, and a lone stone has a shore of its own for this.
// But it mustn't be drawn back toward the hand until it's past the pinch. From there on, it's on a
// plain rounding.
import ./approach { Approach }
import ./grid { Point }
import ./pinch { pinch_beside }
import ./rounding { Rounding, Stage, is_far_behind, survey_spacing }
import ./terrain { Terrain }

// The cosine of about 11 degrees. A course that's closer than that to the hand's line is taken for
// a waver and not a turn, so the line, which is steadier, has the last word.
const slightest_turn = 0.98

// `wall` is the place on the rim or a fence where the pinch is tightest.
pub type Dodge { pub readonly rounding: Rounding, wall: Point }

// This is none unless the rake is about to run into a pinch.
pub fn dodge_for(terrain: Terrain, approach: Approach) -> Dodge? {
  claim if result is some(dodge) { not is_far_behind(dodge.rounding.shore, approach) }

  for shore in terrain.shores() {
    if shore.gap_to(approach.pose.center) > approach.swinging_room() { continue }
    outline = shore.outline(survey_spacing)

    // A hand that has only just turned into the gap has yet to bring its line round.
    for line in [approach.line, approach.course] {
      pinch = pinch_beside(outline, terrain, Approach { ..approach, line }) else continue
      has_turned_in = pinch.is_entered and line.dot(approach.line) <= slightest_turn
      if line != approach.line and not has_turned_in { continue }

      stage: Stage = if pinch.is_entered { :crossing(approach.hand) } else { :hanging_back }
      rounding = Rounding { shore, line, flank: pinch.open_flank, stage }
      return Dodge { rounding, wall: pinch.wall }
    }
  }

  none
}

// A clear view of the hand on the other flank doesn't count, since it's through the pinch.
pub fn Dodge.is_round(self, approach: Approach) -> Bool {
  @rounding.stage == :catching_up and @rounding.bypass(approach).is_clear_on_own_flank()
}

// The way that the head should be going.
pub fn Dodge.heading(self, approach: Approach) -> Point {
  @rounding.bypass(approach).heading(@is_round(approach))
}

// A rake that has passed the hand still goes on round, since the short way back is through the
// pinch.
pub fn Dodge.is_over(self, approach: Approach) -> Bool { @rounding.is_ended_by_hand(approach) }

// Whether a rounding is headed for the pinch, which may show only after the rake has set out.
pub fn Dodge.overrules(self, rounding: Rounding) -> Bool {
  @rounding.shore == rounding.shore and @rounding.flank != rounding.flank
}

pub fn Dodge.moved_on(self, approach: Approach) -> Dodge {
  if @is_hand_through(approach) {
    Dodge { ..self, rounding: Rounding { ..@rounding, stage: :catching_up } }
  } else {
    self
  }
}

// Whether the hand and the rake have both left the pinch behind.
pub fn Dodge.is_past(self, approach: Approach) -> Bool {
  from_wall = approach.pose.center - @wall
  from_wall.dot(@rounding.line) > 0.0
    and from_wall.length() > approach.berth()
    and @is_hand_through(approach)
}

// A hand in the gap isn't through until it's past all of the shore. Any sooner, and the rake would
// hurry round to meet it there.
fn Dodge.is_hand_through(self, approach: Approach) -> Bool {
  @rounding.shore.reach(approach.hand, @rounding.line) <= 0.0
}
