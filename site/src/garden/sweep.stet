// The way round whatever the hand is drawn across, whether that's a stone, an island or the end of
// a fence.
import ./approach { Approach }
import ./detour { Detour, detour_for }
import ./dodge { Dodge, dodge_for }
import ./grid { Point, direction, distance }
import ./rounding { Rounding, is_far_behind, rounding_for }
import ./shore { Shore }
import ./skirting { Skirting, skirting_for }
import ./terrain { Terrain }

pub type Sweep =
  | round_stones(Detour)
  | round_shore(Rounding)
  | away_from_pinch(Dodge)
  | round_fence(Skirting)

// The sweep, if any, for the hand's next cell. `last` is the one for the cell before.
pub fn sweep_for(terrain: Terrain, approach: Approach, take last: Sweep?) -> Sweep? {
  (last_detour, last_skirting): (Detour?, Skirting?) = match last {
    some(:round_stones(detour)) => (detour, none)
    some(:round_fence(skirting)) => (none, skirting)
    else => (none, none)
  }

  // A rake that has set out on a clear way round a fence keeps to it.
  by_fence = skirting_for(terrain, approach, last_skirting)
  is_fence_ahead = by_fence is some(skirting) and not skirting.is_round(approach)
  if is_fence_ahead and by_fence == last_skirting and by_fence is some(skirting) {
    if skirting.is_begun and skirting.is_clear { return :round_fence(skirting) }
  }

  // Otherwise one thing can take over from another only once the rake is round that.
  next = by_shore(terrain, approach, last)
  if next is some(sweep) and not sweep.is_round(approach) { return sweep }
  if detour_for(terrain, approach, last_detour) is some(detour) {
    if not (is_fence_ahead and detour.is_round(approach)) { return :round_stones(detour) }
  }

  if by_fence is some(skirting) { return :round_fence(skirting) }
  if approach.should_wait(terrain, approach.hand) { none } else { next }
}

// The sweep along a shore, if any, which is a rounding or a dodge.
fn by_shore(terrain: Terrain, approach: Approach, last: Sweep?) -> Sweep? {
  // The rake is never kept from its guides by a shore that it and the hand have left far behind.
  claim if result?.shore() is some(shore) { not is_far_behind(shore, approach) }

  going_on = carried_on(approach, last)
  found = dodge_for(terrain, approach)
  if going_on is some(sweep) and not sweep.is_round(approach) {
    if found is some(dodge) and sweep.rounding() is some(rounding) and dodge.overrules(rounding) {
      return :away_from_pinch(dodge)
    }

    return sweep
  }

  leaving = going_on?.shore()
  if found is some(dodge) and dodge.rounding.shore != leaving { return :away_from_pinch(dodge) }
  is_sweeping = last is some(sweep) and sweep.is_begun()
  next = rounding_for(terrain, approach, leaving, last?.shore(), is_sweeping) else return going_on
  :round_shore(next)
}

// This is none unless the last sweep was along a shore, and has begun and isn't over.
fn carried_on(approach: Approach, last: Sweep?) -> Sweep? {
  match try last {
    :round_shore(rounding) if rounding.is_begun() and not rounding.is_over(approach) =>
      :round_shore(rounding.moved_on(approach))
    :away_from_pinch(dodge) if dodge.rounding.is_begun() and not dodge.is_over(approach) => {
      next = dodge.moved_on(approach)
      if next.is_past(approach) { :round_shore(next.rounding) } else { :away_from_pinch(next) }
    }
    else => none
  }
}

// The rounding that it follows, if it's along a shore.
pub fn Sweep.rounding(self) -> Rounding? {
  match self {
    :round_shore(rounding) => rounding
    :away_from_pinch(dodge) => dodge.rounding
    :round_stones(_) | :round_fence(_) => none
  }
}

pub fn Sweep.shore(self) -> Shore? { @rounding()?.shore }

// Until this is true, the rake hangs back.
pub fn Sweep.is_begun(self) -> Bool {
  match self {
    :round_stones(detour) => detour.is_begun
    :round_shore(rounding) => rounding.is_begun()
    :away_from_pinch(dodge) => dodge.rounding.is_begun()
    :round_fence(skirting) => skirting.is_begun
  }
}

// Whether what it goes round is no longer between the rake and the hand.
pub fn Sweep.is_round(self, approach: Approach) -> Bool {
  match self {
    :round_stones(detour) => detour.is_round(approach)
    :round_shore(rounding) => rounding.is_round(approach)
    :away_from_pinch(dodge) => dodge.is_round(approach)
    :round_fence(skirting) => skirting.is_round(approach)
  }
}

// Whether what it goes round is there in a terrain, as it may not be for a rake of another width.
pub fn Sweep.belongs_in(self, terrain: Terrain) -> Bool {
  match self {
    :round_stones(detour) => detour.stones.all(stone => terrain.stands_alone(stone))
    :round_shore(rounding) => terrain.shores().has(rounding.shore)
    :away_from_pinch(dodge) => terrain.shores().has(dodge.rounding.shore)
    :round_fence(_) => true
  }
}

// Whether there's room for the head on the flank that it takes.
pub fn Sweep.has_room(self, terrain: Terrain, approach: Approach) -> Bool {
  match self {
    :round_stones(detour) => detour.has_room(terrain, approach.head)
    :round_shore(rounding) => rounding.has_room(terrain, approach)
    :away_from_pinch(dodge) => dodge.rounding.has_room(terrain, approach)
    :round_fence(skirting) => skirting.has_room(terrain, approach)
  }
}

// The way that the head should be going.
pub fn Sweep.heading(self, approach: Approach) -> Point {
  match self {
    :round_stones(detour) => approach.pose.facing.rotate(direction(detour.turn(approach)))
    :round_shore(rounding) => rounding.heading(approach)
    :away_from_pinch(dodge) => dodge.heading(approach)
    :round_fence(skirting) => skirting.heading(approach)
  }
}

// The point to draw the head toward for its next step, or none if it should wait for the hand.
pub fn Sweep.next_aim(self, approach: Approach) -> Point? {
  if @is_due(approach) { approach.aim_to_turn(@turn(approach)) } else { none }
}

fn Sweep.is_due(self, approach: Approach) -> Bool {
  match self {
    :round_stones(detour) => detour.is_due(approach)
    :round_shore(rounding) => rounding.is_due(approach)
    :away_from_pinch(dodge) => dodge.rounding.is_due(approach)
    :round_fence(skirting) => skirting.is_due(approach)
  }
}

// A detour has its own angle, since that may be over half a turn.
fn Sweep.turn(self, approach: Approach) -> F64 {
  if self is :round_stones(detour) { return detour.turn(approach) }
  approach.turn_to(@heading(approach))
}

// How far the rake has been left behind. Along a shore, most of that may be to one side.
pub fn Sweep.lag(self, approach: Approach) -> F64 {
  match self {
    :round_stones(_) | :round_fence(_) => approach.lead()
    :round_shore(_) | :away_from_pinch(_) => distance(approach.pose.center, approach.hand)
  }
}
