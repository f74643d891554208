// The way round whatever the hand is drawn across, whether that's a stone, an island or the end of
// a fence.
import ./approach { Approach }
import ./detour { Detour, detour_for }
import ./grid { Point, distance }
import ./rounding { Rounding, rounding_for }
import ./skirting { Skirting, skirting_for }
import ./terrain { Terrain }

pub type Sweep = round_stones(Detour) | round_island(Rounding) | round_fence(Skirting)

// The sweep, if any, for the hand's next cell. `last` is the one for the cell before.
pub fn sweep_for(terrain: Terrain, approach: Approach, take last: Sweep?) -> Sweep? {
  is_sweeping = last is some(sweep) and sweep.is_begun()
  (last_detour, last_rounding, last_skirting): (Detour?, Rounding?, Skirting?) = match take last {
    some(:round_stones(detour)) => (detour, none, none)
    some(:round_island(rounding)) => (none, rounding, none)
    some(:round_fence(skirting)) => (none, none, skirting)
    none => (none, none, none)
  }

  // A rake that has set out on a clear way round a fence keeps to it.
  by_fence = skirting_for(terrain, approach, last_skirting)
  is_fence_ahead = by_fence is some(skirting) and not skirting.is_round(approach)
  if is_fence_ahead and by_fence == last_skirting and by_fence is some(skirting) {
    if skirting.is_begun and skirting.is_clear { return :round_fence(skirting) }
  }

  // Otherwise one thing can take over from another only once the rake is round that.
  next = rounding_for(terrain, approach, last_rounding, is_sweeping)
  if next is some(rounding) and not rounding.is_round(approach) { return :round_island(rounding) }
  if detour_for(terrain, approach, last_detour) is some(detour) {
    if not (is_fence_ahead and detour.is_round(approach)) { return :round_stones(detour) }
  }

  if by_fence is some(skirting) { return :round_fence(skirting) }
  if approach.should_wait(terrain, approach.hand) { none } else { next.map(Sweep.round_island) }
}

// Until this is true, the rake hangs back.
pub fn Sweep.is_begun(self) -> Bool {
  match self {
    :round_stones(detour) => detour.is_begun
    :round_island(rounding) => rounding.is_begun()
    :round_fence(skirting) => skirting.is_begun
  }
}

// Whether what it goes round is there in a terrain, as it may not be for a rake of another width.
pub fn Sweep.belongs_in(self, terrain: Terrain) -> Bool {
  match self {
    :round_stones(detour) => detour.stones.all(stone => terrain.stands_alone(stone))
    :round_island(rounding) => terrain.shores().has(rounding.shore)
    :round_fence(_) => true
  }
}

// Whether the side that it takes is clear of the rim and the fences.
pub fn Sweep.has_room(self, terrain: Terrain, approach: Approach) -> Bool {
  match self {
    :round_stones(detour) => detour.has_room(terrain, approach.head)
    :round_island(rounding) => rounding.has_room(terrain, approach)
    :round_fence(skirting) => skirting.has_room(terrain, approach)
  }
}

// The way that the head should be going.
pub fn Sweep.heading(self, approach: Approach) -> Point {
  match self {
    :round_stones(detour) => detour.heading(approach)
    :round_island(rounding) => rounding.heading(approach)
    :round_fence(skirting) => skirting.heading(approach)
  }
}

// The point to draw the head toward for its next step, or none if it should wait for the hand.
pub fn Sweep.next_aim(self, approach: Approach) -> Point? {
  match self {
    :round_stones(detour) => detour.next_aim(approach)
    :round_island(rounding) => rounding.next_aim(approach)
    :round_fence(skirting) => skirting.next_aim(approach)
  }
}

// How far the rake has been left behind. Round an island, most of that may be to one side.
pub fn Sweep.lag(self, approach: Approach) -> F64 {
  match self {
    :round_stones(_) | :round_fence(_) => approach.lead()
    :round_island(_) => distance(approach.pose.center, approach.hand)
  }
}
