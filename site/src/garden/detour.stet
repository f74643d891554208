// The way round a stone that the hand is drawn across, where that isn't part of an island.
//
// A rake that's headed for a stone hangs back while it still has room to swing. When the hand
// reaches the stone, the rake picks a side, and keeps to it until it's behind the hand again.
import math { tau }
import ./approach { Approach, clearance, longest_tail, meets, widest_swerve }
import ./edge { Edge }
import ./flank { Flank }
import ./grid { Point, angle_between }
import ./rake { Head, Pose }
import ./stone { Stone }
import ./terrain { Terrain }
import ./towing { leash, room_needed }

// The rake heads no further off the hand's line than this to get round a neighboring stone. It's in
// radians.
const steepest_way_out = 1.4

pub type Detour {
  // The stone that's in the way, and then those that stand too close for the rake to pass between.
  pub readonly stones: List<Stone>,
  // This leaves out the neighbors that the rake had already passed.
  outline: List<Edge>,
  // The hand's line when this was planned.
  line: Point,
  flank: Flank,
  // Until this is true the rake hangs back, and the flank may change.
  pub readonly is_begun: Bool = false,
}

// The detour, if any, for the hand's next cell. `last` is the one for the cell before.
pub fn detour_for(terrain: Terrain, approach: Approach, take last: Detour?) -> Detour? {
  // The rake is never kept from its guides by stones that it and the hand have left far behind.
  claim if result is some(detour) {
    any stone in detour.stones { not is_far_behind(stone, approach) }
  }

  if last is some(detour) and detour.is_begun {
    if not detour.is_over(approach) { return detour.onward(terrain, approach) else detour }

    // A hand that has turned without leaving the stone is making a ring.
    if detour.is_hand_at_a_stone(approach) { return none }
  }

  for index, stone in terrain.stones {
    if not terrain.stands_alone(stone) { continue }
    is_awaited = last is some(detour) and not detour.is_begun and detour.stones[0] == stone
    if approach.is_in_the_way(stone, :stone(index), is_awaited) {
      if plan(terrain, approach, stone) is some(detour) { return detour }
    }
  }

  none
}

// The angle that the head should turn by.
pub fn Detour.turn(self, approach: Approach) -> F64 { @flank.sign * @swerve(approach) }

// Whether the stones are no longer between the rake and the hand.
pub fn Detour.is_round(self, approach: Approach) -> Bool {
  @is_begun and @swerve(approach) <= @bearing(approach.pose, approach.just_past_hand())
}

// Whether the head should take a step now, and not wait for the hand.
pub fn Detour.is_due(self, approach: Approach) -> Bool { @is_begun and approach.lead() > leash }

// This is none if the hand is making for a gap that's too narrow, or the rake is already in one.
fn plan(terrain: Terrain, approach: Approach, stone: Stone) -> Detour? {
  claim if result is some(detour) {
    detour.stones.size > 0 and identical(detour.stones[0], stone)
  }

  stones = huddle_round(terrain, stone, 2.0 * approach.berth())
  outline = stones
    .filter(it => it == stone or (it.center - approach.pose.center).dot(approach.line) > 0.0)
    .flat_map(outline_of)
  ways = Flank.all.map(flank => Detour { stones, outline, line: approach.line, flank })
  best = try ways
    .filter(way => not way.turns_back(approach))
    .min_by(way => (not way.has_room(terrain, approach.head), way.cost(approach)))

  // Beside a narrow gap, only a hand that's on a stone is known not to be making for the gap.
  is_on_a_stone = stones.any(it => it.gap_to(approach.hand) <= 0.0)
  if is_on_a_stone { return Detour { ..best, is_begun: true } }
  if ways.any(way => way.is_hands_side(approach) and way.has_room(terrain, approach.head)) {
    is_passing = (approach.hand - stone.center).dot(approach.line) > 0.0
    return Detour { ..best, is_begun: approach.has_reached(stone) or is_passing }
  }

  if stones.any(it => meets(approach.hand, approach.line, it, 0.0)) { best } else { none }
}

fn outline_of(stone: Stone) -> List<Edge> {
  List.filled_by(48, i => stone.edge_at(tau * F64(i) / 48.0))
}

// A stone, and all those that are linked to it by gaps of less than `narrowest`.
fn huddle_round(terrain: Terrain, first: Stone, narrowest: F64) -> List<Stone> {
  claim result.size > 0 and identical(result[0], first)

  var stones: List<Stone> = [first], searched = 0
  while searched < stones.size {
    outline = outline_of(stones[searched])
    neighbors = terrain.stones.filter(other => {
      not stones.has(other)
        and terrain.stands_alone(other)
        and outline.any(edge => other.gap_to(edge.at) < narrowest)
    })

    stones.append(neighbors)
    searched += 1
  }

  stones
}

fn Detour.is_hand_at_a_stone(self, approach: Approach) -> Bool {
  @stones.any(stone => approach.is_at(stone, approach.hand))
}

fn is_far_behind(stone: Stone, approach: Approach) -> Bool {
  stone.gap_to(approach.hand) > longest_tail and stone.gap_to(approach.pose.center) > longest_tail
}

// A detour ends when the hand turns off its line, or has left the stones with the rake in tow.
fn Detour.is_over(self, approach: Approach) -> Bool {
  if approach.has_turned_from(@line) or @stones.all(stone => is_far_behind(stone, approach)) {
    return true
  }

  if @is_hand_at_a_stone(approach) { return false }

  Pose { center, facing } = approach.pose
  toward = approach.toward_hand()
  has_overshot = facing.dot(toward) < -0.6
    and not @stones.any(stone => meets(center, toward, stone, approach.margin()))
  approach.has_rejoined() or has_overshot or approach.lead() < 0.0
}

// The way round the next stone on the hand's line, if that comes before the rake has rejoined it.
fn Detour.onward(self, terrain: Terrain, approach: Approach) -> Detour? {
  claim if result is some(detour) {
    detour.stones.size > 0 and not is_far_behind(detour.stones[0], approach)
  }

  next = try terrain.stones.first_where(stone => {
    not @stones.has(stone)
      and terrain.stands_alone(stone)
      and stone.gap_to(approach.hand) < approach.swinging_room() - leash
      and meets(approach.hand, approach.line, stone, approach.margin())
  })

  prove not is_far_behind(next, approach)
  Detour { ..try plan(terrain, approach, next), is_begun: true }
}

fn Detour.outward(self) -> Point { @flank.outward(@line) }

// Whether the hand's line is on this side of the middle of every stone.
fn Detour.is_hands_side(self, approach: Approach) -> Bool {
  @stones.all(stone => (approach.hand - stone.center).dot(@outward()) >= 0.0)
}

// Whether this side is behind the rake, or it would have to back out from among the neighbors.
fn Detour.turns_back(self, approach: Approach) -> Bool {
  on_line = Pose { ..approach.pose, facing: @line }
  @swerve(approach) >= widest_swerve or @stones[1..].any(stone => {
    room = stone.radius + approach.berth()
    @bearing(on_line, stone.center) + clearance(on_line, stone.center, room) > steepest_way_out
  })
}

// Whether this side is clear of the rim and the fences.
pub fn Detour.has_room(self, terrain: Terrain, head: Head) -> Bool {
  @flank.edges_of(@outline, @line).all(edge => terrain.has_room_beside(edge, room_needed(head)))
}

// How far the stones reach from the hand's line on this side. It costs more if the rake has come
// too close to swing that way on its turning circle.
fn Detour.cost(self, approach: Approach) -> F64 {
  reaches = @stones.map(stone => (stone.center - approach.hand).dot(@outward()) + stone.radius)
  (reaches.max() else 0.0) + approach.cost_to_swing(@flank, @outline)
}

// How far the head has to turn out to this side, to clear the stones and make for the hand. It's
// negative where the head can turn back in.
fn Detour.swerve(self, approach: Approach) -> F64 {
  var widest = @bearing(approach.pose, approach.just_past_hand())
  for edge in @outline {
    bearing = @bearing(approach.pose, edge.at)
    is_behind = bearing.abs() >= 2.0
    if is_behind { continue }
    widest = max(widest, bearing + clearance(approach.pose, edge.at, approach.berth()))
  }

  widest
}

fn Detour.bearing(self, pose: Pose, place: Point) -> F64 {
  @flank.sign * angle_between(pose.facing, place - pose.center)
}
