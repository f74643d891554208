// Chooses the sweep for each cell that the hand moves. The fences, the shores and the lone stones
// may each offer one, and the one with the highest rank is taken.
import ./approach { Approach }
import ./detour { detour_for }
import ./dodge { dodge_for }
import ./rounding { is_far_behind, rounding_for }
import ./skirting { skirting_for }
import ./sweep { Sweep }
import ./terrain { Terrain }

// What's still in the way outranks all that the rake is already round. The first rank is highest.
table rank(sweep: Sweep, is_round: Bool) -> Int {
  :round_shore(_) or :away_from_pinch(_) | false => 1
  :round_stones(_)                       | false => 2
  :round_fence(_)                        | false => 3
  :round_stones(_)                       | true  => 4
  :round_fence(_)                        | true  => 5
  :round_shore(_) or :away_from_pinch(_) | true  => 6
}

// `last` is the sweep for the cell before.
pub fn sweep_for(terrain: Terrain, approach: Approach, take last: Sweep?) -> Sweep? {
  fence = by_fence(terrain, approach, last)
  if is_committed(fence, last, approach) { return fence }

  shore = by_shore(terrain, approach, last)
  stones = by_stones(terrain, approach, last)
  best = try higher(higher(shore, stones, approach), fence, approach)
  if has_lapsed(best, terrain, approach) { none } else { best }
}

// A rake that has set out on a clear way round a fence keeps to it, whatever else is on offer.
fn is_committed(offer: Sweep?, last: Sweep?, approach: Approach) -> Bool {
  some(:round_fence(skirting)) = offer else return false
  skirting.is_begun and skirting.is_clear and offer == last and not skirting.is_round(approach)
}

// Finding out whether the rake is round is slow, so an offer with no rival isn't ranked.
fn higher(take one: Sweep?, take other: Sweep?, approach: Approach) -> Sweep? {
  first = one else return other
  second = other else return first
  is_first_higher = rank(first, first.is_round(approach)) < rank(second, second.is_round(approach))
  if is_first_higher { first } else { second }
}

// A rake that's round a shore stops chasing a hand that it should be waiting for.
fn has_lapsed(sweep: Sweep, terrain: Terrain, approach: Approach) -> Bool {
  sweep.shore() is not none
    and sweep.is_round(approach)
    and approach.should_wait(terrain, approach.hand)
}

fn by_fence(terrain: Terrain, approach: Approach, last: Sweep?) -> Sweep? {
  earlier = if last is some(:round_fence(skirting)) { some(skirting) } else { none }
  :round_fence(try skirting_for(terrain, approach, earlier))
}

fn by_stones(terrain: Terrain, approach: Approach, take last: Sweep?) -> Sweep? {
  earlier = if take last is some(:round_stones(detour)) { some(detour) } else { none }
  :round_stones(try detour_for(terrain, approach, earlier))
}

// Until the rake is round a shore, only a pinch on its way there takes over. After that, any other
// pinch does, or else any other island.
fn by_shore(terrain: Terrain, approach: Approach, last: Sweep?) -> Sweep? {
  // The rake is never kept from its guides by a shore that it and the hand have left far behind.
  claim if result?.shore() is some(shore) { not is_far_behind(shore, approach) }

  going_on = carried_on(approach, last)
  found = dodge_for(terrain, approach)
  if going_on is some(sweep) and not sweep.is_round(approach) {
    if found is some(dodge) and sweep.rounding() is some(rounding) and dodge.overrules(rounding) {
      return :away_from_pinch(dodge)
    }

    return sweep
  }

  leaving = going_on?.shore()
  if found is some(dodge) and dodge.rounding.shore != leaving { return :away_from_pinch(dodge) }
  is_sweeping = last is some(sweep) and sweep.is_begun()
  next = rounding_for(terrain, approach, leaving, last?.shore(), is_sweeping) else return going_on
  :round_shore(next)
}

// This is none unless the last sweep was along a shore, and has begun and isn't over.
fn carried_on(approach: Approach, last: Sweep?) -> Sweep? {
  match try last {
    :round_shore(rounding) if rounding.is_begun() and not rounding.is_over(approach) =>
      :round_shore(rounding.moved_on(approach))
    :away_from_pinch(dodge) if dodge.rounding.is_begun() and not dodge.is_over(approach) => {
      next = dodge.moved_on(approach)
      if next.is_past(approach) { :round_shore(next.rounding) } else { :away_from_pinch(next) }
    }
    else => none
  }
}
