// A way round whatever is between the rake and the hand, whether that's a stone, an island, a pinch
// or the end of a fence. `ranking` chooses which one the rake is on.
import ./approach { Approach }
import ./detour { Detour }
import ./dodge { Dodge }
import ./grid { Point, direction, distance }
import ./rake { Head }
import ./rounding { Rounding }
import ./shore { Shore }
import ./skirting { Skirting }
import ./terrain { Terrain }

pub type Sweep =
  | round_stones(Detour)
  | round_shore(Rounding)
  | away_from_pinch(Dodge)
  | round_fence(Skirting)

// The rounding that it follows, if it's along a shore.
pub fn Sweep.rounding(self) -> Rounding? {
  match self {
    :round_shore(rounding) => rounding
    :away_from_pinch(dodge) => dodge.rounding
    :round_stones(_) | :round_fence(_) => none
  }
}

pub fn Sweep.shore(self) -> Shore? { @rounding()?.shore }

// Until this is true, the rake hangs back.
pub fn Sweep.is_begun(self) -> Bool {
  match self {
    :round_stones(detour) => detour.is_begun
    :round_shore(rounding) => rounding.is_begun()
    :away_from_pinch(dodge) => dodge.rounding.is_begun()
    :round_fence(skirting) => skirting.is_begun
  }
}

// Whether what it goes round is no longer between the rake and the hand.
pub fn Sweep.is_round(self, approach: Approach) -> Bool {
  match self {
    :round_stones(detour) => detour.is_round(approach)
    :round_shore(rounding) => rounding.is_round(approach)
    :away_from_pinch(dodge) => dodge.is_round(approach)
    :round_fence(skirting) => skirting.is_round(approach)
  }
}

// Whether what it goes round is there in a terrain, as it may not be for a rake of another width.
pub fn Sweep.belongs_in(self, terrain: Terrain) -> Bool {
  match self {
    :round_stones(detour) => detour.stones.all(stone => terrain.stands_alone(stone))
    :round_shore(rounding) => terrain.shores().has(rounding.shore)
    :away_from_pinch(dodge) => terrain.shores().has(dodge.rounding.shore)
    :round_fence(_) => true
  }
}

// Whether it goes on when the rake changes to this head and its terrain. A narrower rake may no
// longer have an island to go round. But if it has already swung out, it goes on round, since it
// would otherwise dart in at the hand and end up handle last.
pub fn Sweep.outlasts(self, approach: Approach, head: Head, terrain: Terrain) -> Bool {
  has_swung_out = approach.pose.facing.dot(approach.toward_hand()) < 0.8
  @belongs_in(terrain) or (head.teeth < approach.head.teeth and has_swung_out)
}

// Whether there's room for the head on the flank that it takes.
pub fn Sweep.has_room(self, terrain: Terrain, approach: Approach) -> Bool {
  match self {
    :round_stones(detour) => detour.has_room(terrain, approach.head)
    :round_shore(rounding) => rounding.has_room(terrain, approach)
    :away_from_pinch(dodge) => dodge.rounding.has_room(terrain, approach)
    :round_fence(skirting) => skirting.has_room(terrain, approach)
  }
}

// The way that the head should be going.
pub fn Sweep.heading(self, approach: Approach) -> Point {
  match self {
    :round_stones(detour) => approach.pose.facing.rotate(direction(detour.turn(approach)))
    :round_shore(rounding) => rounding.heading(approach)
    :away_from_pinch(dodge) => dodge.heading(approach)
    :round_fence(skirting) => skirting.heading(approach)
  }
}

// The point to draw the head toward for its next step, or none if it should wait for the hand.
pub fn Sweep.next_aim(self, approach: Approach) -> Point? {
  if @is_due(approach) { approach.aim_to_turn(@turn(approach)) } else { none }
}

fn Sweep.is_due(self, approach: Approach) -> Bool {
  match self {
    :round_stones(detour) => detour.is_due(approach)
    :round_shore(rounding) => rounding.is_due(approach)
    :away_from_pinch(dodge) => dodge.rounding.is_due(approach)
    :round_fence(skirting) => skirting.is_due(approach)
  }
}

// A detour has its own angle, since that may be over half a turn.
fn Sweep.turn(self, approach: Approach) -> F64 {
  if self is :round_stones(detour) { return detour.turn(approach) }
  approach.turn_to(@heading(approach))
}

// How far the rake has been left behind. Along a shore, most of that may be to one side.
pub fn Sweep.lag(self, approach: Approach) -> F64 {
  match self {
    :round_stones(_) | :round_fence(_) => approach.lead()
    :round_shore(_) | :away_from_pinch(_) => distance(approach.pose.center, approach.hand)
  }
}
