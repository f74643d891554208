// The way round the end of a fence, for a hand that runs along it or passes close to that end.
//
// As at a stone, the rake hangs back until the hand gets there. It then keeps to its side until the
// fence is no longer between them, even if the hand has turned in behind the fence.
import math { tau }
import ./approach { Approach, longest_tail }
import ./bypass { Bypass }
import ./edge { Edge }
import ./fence { Fence }
import ./flank { Flank }
import ./grid { Point, direction, distance, is_on_sand }
import ./rake { Pose }
import ./terrain { Terrain }
import ./towing { ample_room, leash, room_needed }

// A hand may cut this much off the end of a fence. That's five cells, and three for its waver.
const deepest_cut = 8.0

pub type Skirting {
  pub readonly fence: Fence,
  flank: Flank,
  // Whether that flank had room when this was planned.
  pub readonly is_clear: Bool = false,
  // Until this is true the rake hangs back, and the flank may change.
  pub readonly is_begun: Bool = false,
}

// The skirting, if any, for the hand's next cell. `last` is the one for the cell before.
pub fn skirting_for(terrain: Terrain, approach: Approach, last: Skirting?) -> Skirting? {
  // The rake is never kept from its guides by a fence that it has left far behind.
  claim if result is some(skirting) { not is_far_behind(skirting.fence, approach) }

  going_on = if last is some(it) and it.is_begun and not it.is_over(approach) { last } else { none }
  for fence in terrain.fences {
    if fence.distance_to(approach.pose.center) > approach.swinging_room() { continue }
    if going_on is some(it) and it.fence == fence and it.is_clear { continue }

    // The hand's line is no guide to where it passed the end, if it has turned since.
    for line in [approach.line, approach.toward_hand()] {
      next = plan(terrain, approach, fence, line) else continue
      if not next.is_begun and line != approach.line { continue }
      if going_on is some(it) and not it.gives_way_to(next, approach) { continue }
      return next
    }
  }

  going_on
}

// Whether the fence is no longer between the rake and the hand.
pub fn Skirting.is_round(self, approach: Approach) -> Bool {
  @bypass(approach).is_clear_on_either_flank()
}

// The way that the head should be going.
pub fn Skirting.heading(self, approach: Approach) -> Point {
  bypass = @bypass(approach)
  bypass.heading(bypass.is_clear_on_either_flank())
}

fn Skirting.bypass(self, approach: Approach) -> Bypass {
  near = @fence.edge_nearest(approach.pose.center)
  corners: List<Point> = [@fence.from, @fence.to, near.at]
  Bypass {
    approach,
    inward: near.inward(),
    corners,
    flank: @flank,
    goal: approach.just_past_hand(),
  }
}

// Whether the head should take a step now, and not wait for the hand.
pub fn Skirting.is_due(self, approach: Approach) -> Bool {
  is_left_behind = distance(approach.pose.center, approach.hand) > approach.longest_wait()
  @is_begun and (approach.lead() > leash or is_left_behind)
}

// Whether this side is clear of the rim, the stones and the other fences.
pub fn Skirting.has_room(self, terrain: Terrain, approach: Approach) -> Bool {
  @flank.edges_of(outline_of(@fence), approach.line)
    .map(edge => edge.moved_out(ample_room(approach.head)).at)
    .all(place => is_on_sand(place) and towing.has_room(terrain, approach.head, place))
}

// Places round both ends of a fence, and along both its sides.
fn outline_of(fence: Fence) -> List<Edge> {
  ways = List.filled_by(24, i => direction(tau * F64(i) / 24.0))
  across = (fence.to - fence.from).normalize_or_zero().perpendicular()
  middle = List.filled_by(12, i => fence.from.mix(fence.to, F64(i) / 11.0))
  places = ways.flat_map(way => [fence.from + way, fence.to + way])
    + middle.flat_map(at => [at + across, at - across])
  places.map(place => fence.edge_nearest(place))
}

// This is none if the fence isn't in the way of a hand that goes along `line`, or if the hand
// crosses it further in. It takes the side that has room, or else the nearer.
fn plan(terrain: Terrain, approach: Approach, fence: Fence, line: Point) -> Skirting? {
  claim if result is some(skirting) { identical(skirting.fence, fence) }

  (Pose { center, facing }, hand) = (approach.pose, approach.hand)
  ways = Flank.all
    .map(flank => Skirting { fence, flank })
    .filter(way => not way.is_round(approach) and not way.turns_back(approach, line))
    .filter(way => way.reach(hand, line) <= furthest_aside(approach))
  if ways.all(way => way.reach(hand, line) > deepest_cut) { return none }
  best = try ways
    .map(way => Skirting { ..way, is_clear: way.has_room(terrain, approach) })
    .min_by(way => (not way.is_clear, way.reach(hand, line) + way.reach(center, line)))

  // The rake glances off a fence that it would miss by more than its margin.
  if best.reach(hand, line) < -approach.margin() { return none }
  is_passing = [fence.from, fence.to].any(end => center.dot(line) < end.dot(line) < hand.dot(line))
  if is_passing or fence.distance_to(hand) < approach.margin() {
    return Skirting { ..best, is_begun: true }
  }

  if best.reach(center, facing) < -approach.margin() { none } else { best }
}

// The rake doesn't look for a way round a fence that reaches further than this from the hand's
// line.
fn furthest_aside(approach: Approach) -> F64 { room_needed(approach.head) + deepest_cut }

fn Skirting.turns_back(self, approach: Approach, line: Point) -> Bool {
  @heading(approach).dot(line) <= -0.3
}

// How far the fence reaches to this side of a line.
fn Skirting.reach(self, from: Point, line: Point) -> F64 {
  outward = @flank.outward(line)
  max((@fence.from - from).dot(outward), (@fence.to - from).dot(outward))
}

// Until the rake is round, only a side with more room takes over, or a fence that carries on from
// this one.
fn Skirting.gives_way_to(self, next: Skirting, approach: Approach) -> Bool {
  if @is_round(approach) { return true }
  if next.fence == @fence { return next.is_clear }
  ends = [@fence, next.fence].map(it => max(it.from.dot(approach.line), it.to.dot(approach.line)))
  next.flank == @flank
    and ends[1] > ends[0]
    and next.fence.distance_to(approach.pose.center) < approach.berth() + approach.margin()
}

// It ends when the rake has rejoined the hand, or the hand turns away on the rake's side.
fn Skirting.is_over(self, approach: Approach) -> Bool {
  claim if is_far_behind(@fence, approach) { result }

  Pose { center, facing } = approach.pose
  if is_far_behind(@fence, approach) { return true }
  if @is_round(approach) {
    return distance(center, approach.hand) < leash + 2.0 or facing.dot(approach.toward_hand()) < 0.0
  }

  is_behind = @fence.edge_nearest(center).gap_to(approach.hand) < -deepest_cut
  has_turned = approach.course.dot(@heading(approach)) < -0.5
    or @reach(approach.hand, approach.line) > furthest_aside(approach)
  has_turned and not is_behind
}

fn is_far_behind(fence: Fence, approach: Approach) -> Bool {
  fence.distance_to(approach.pose.center) > longest_tail
}
