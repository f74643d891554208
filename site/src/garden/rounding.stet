// The way round a shore, which is that of an island that the hand is drawn across. A `Dodge`
// follows one too, and then it may be a lone stone's.
//
// It starts as a detour round a stone does. But an island can be as long as the tray, so the rake
// may have to go far to one side, or on ahead of the hand, before it can come back to it.
import ./approach { Approach, longest_tail, widest_swerve }
import ./bypass { Bypass }
import ./edge { Edge }
import ./flank { Flank }
import ./grid { Point, distance }
import ./guides { Guide }
import ./shore { Shore }
import ./terrain { Terrain }
import ./towing { deepest_lean, leash, room_needed }

// A hand that's this near the far shore is leaning on that side, so the rake belongs there.
const shallows = 9.0

// While the hand is crossing, the rake goes no more than this far aside for each cell that it
// gains. So a hand that only touches a long shore doesn't send the rake off to the end of it.
const widest_tack = 3.0

// The room beside a shore is measured at places that are this far apart.
pub const survey_spacing = 5.0

// The flank may change for as long as the rake is hanging back.
pub type Stage = hanging_back | crossing(from: Point) | catching_up

// `line` is the hand's line when this was planned.
pub data Rounding { shore: Shore, line: Point, flank: Flank, stage: Stage }

// The way round an island that has come into the rake's way, other than the one that it's
// `leaving`. `last` is the shore of the sweep for the cell before, and `is_sweeping` says that the
// rake was then going round anything at all.
pub fn rounding_for(
  terrain: Terrain,
  approach: Approach,
  leaving: Shore?,
  last: Shore?,
  is_sweeping: Bool,
) -> Rounding? {
  claim if result is some(rounding) { not is_far_behind(rounding.shore, approach) }

  for index, island in terrain.islands {
    if leaving == island.shore { continue }

    // A rake that's coming round something else may be facing any way.
    is_awaited = if last == island.shore { not is_sweeping } else { is_sweeping }
    if first_stage(approach, island.shore, :island(index), is_awaited) is some(stage) {
      return plan(terrain, approach, island.shore, stage)
    }
  }

  none
}

pub fn Rounding.is_begun(self) -> Bool { @stage != :hanging_back }

// Whether the shore is no longer between the rake and the hand.
pub fn Rounding.is_round(self, approach: Approach) -> Bool {
  @stage == :catching_up and @bypass(approach).is_clear_on_either_flank()
}

// Whether the rest of the way is clear of the rim and the fences.
pub fn Rounding.has_room(self, terrain: Terrain, approach: Approach) -> Bool {
  @route(@shore.outline(survey_spacing), approach)
    .all(edge => terrain.has_room_beside(edge, room_needed(approach.head)))
}

// The way that the head should be going.
pub fn Rounding.heading(self, approach: Approach) -> Point {
  @bypass(approach).heading(@is_round(approach))
}

pub fn Rounding.bypass(self, approach: Approach) -> Bypass {
  inward = @shore.edge_nearest(approach.pose.center).inward()
  Bypass {
    approach,
    inward,
    corners: @shore.corners(),
    flank: @flank,
    goal: meeting_place(approach),
  }
}

// Whether the head should take a step now, and not wait for the hand.
pub fn Rounding.is_due(self, approach: Approach) -> Bool {
  match @stage {
    :hanging_back => false
    :crossing(from) => {
      aside = (approach.pose.center - from).dot(@flank.outward(@line))
      gained = (approach.hand - from).dot(@line)
      approach.lead() > leash and aside < approach.berth() + widest_tack * gained
    }
    :catching_up => approach.lead() > leash or is_left_behind(approach)
  }
}

// This is none if the island isn't in the way. `is_awaited` says that the rake is already hanging
// back from it, or that only where the hand is counts.
fn first_stage(approach: Approach, shore: Shore, guide: Guide, is_awaited: Bool) -> Stage? {
  if shore.gap_to(approach.pose.center) > approach.swinging_room() { return none }

  // A hand may come out on the far side after wandering about inside, or after meeting the shore at
  // a slant. One that's leaning in can get well ahead of the rake at a tight end, and not be
  // across.
  hand_gap = shore.gap_to(approach.hand)
  least_opposition = if approach.held == guide { 0.5 } else { -0.2 }
  if hand_gap > -shallows and opposition(shore, approach) > least_opposition { return :catching_up }

  has_reached = hand_gap < approach.margin()
  is_in_the_way = if is_awaited {
    // The wider margin stops a shaky hand from calling off the wait.
    runs_into(shore, approach, approach.toward_hand(), 1.5)
  } else {
    [approach.toward_hand(), approach.pose.facing, approach.line].all(
      course => runs_into(shore, approach, course, 1.0)
    ) and (has_reached or not approach.is_ringing_other_than(guide))
  }

  if not is_in_the_way { return none }
  if has_reached or is_leaving(shore, approach) { :crossing(approach.hand) } else { :hanging_back }
}

// Whether a straight path from the rake would meet a shore too squarely to glance off.
fn runs_into(shore: Shore, approach: Approach, course: Point, leniency: F64) -> Bool {
  center = approach.pose.center
  course.dot(shore.edge_nearest(center).inward()) > 0.6 / leniency and Flank.all.all(flank => {
    shore.reach(center, flank.outward(course)) > -approach.margin() * leniency
  })
}

// It takes the side that's less hemmed in by fences and the rim, or else the nearer.
fn plan(terrain: Terrain, approach: Approach, shore: Shore, stage: Stage) -> Rounding {
  outline = shore.outline(survey_spacing)
  ways = Flank.all.map(flank => Rounding { shore, line: approach.line, flank, stage })
  ways.min_by(way => {
    route = way.route(outline, approach)
    pinches = route.count(edge => not terrain.has_room_beside(edge, room_needed(approach.head)))
    (pinches, way.cost(route, approach))
  }) else panic("there are two ways")
}

// The part of the outline that the rake would pass, on its way to where the hand comes out.
fn Rounding.route(self, outline: [Edge], approach: Approach) -> List<Edge> {
  start = outline.find_min_by(edge => distance(edge.at, approach.pose.center))
  end = outline.find_min_by(edge => {
    away = edge.at - approach.hand
    if @stage == :catching_up { return (false, away.length()) }
    (edge.outward.dot(@line) < 0.0, away.cross(@line).abs())
  })

  (some(first), some(last)) = (start, end) else panic("an outline has edges")
  step = if @flank == :right { -1 } else { 1 }
  List.filled_by(((last - first) * step).floor_mod(outline.size) + 1, i => {
    outline[(first + i * step).floor_mod(outline.size)]
  })
}

// As at a lone stone, the rake doesn't turn back while the hand goes on, and takes the side that's
// nearer the hand's line. But a hand that's already across is caught by the shorter way.
fn Rounding.cost(self, route: [Edge], approach: Approach) -> (Bool, F64) {
  turns_back = approach.turn_to(@heading(approach)).abs() >= widest_swerve
    and approach.pose.facing.dot(@line) > 0.5
  if @stage == :catching_up { return (turns_back, F64(route.size) * survey_spacing) }
  reach = @shore.reach(approach.hand, @flank.outward(@line))
  (turns_back, reach + approach.cost_to_swing(@flank, route))
}

// The rake starts to catch up once the hand has come out on the far side.
pub fn Rounding.moved_on(self, approach: Approach) -> Rounding {
  is_across = @shore.gap_to(approach.hand) > 0.0 and is_leaving(@shore, approach)
  if is_across { Rounding { ..self, stage: :catching_up } } else { self }
}

pub fn Rounding.is_over(self, approach: Approach) -> Bool {
  @is_ended_by_hand(approach) or @has_passed_hand(approach)
}

// The hand has turned off its line, gone back inside the shore, or left it with the rake in tow.
pub fn Rounding.is_ended_by_hand(self, approach: Approach) -> Bool {
  if approach.has_turned_from(@line) or is_far_behind(@shore, approach) { return true }
  if @stage != :catching_up { return false }
  hand_gap = @shore.gap_to(approach.hand)
  hand_gap < -deepest_lean or (approach.has_rejoined() and hand_gap > room_needed(approach.head))
}

// A rake that has passed the hand would have to go all the way round again.
fn Rounding.has_passed_hand(self, approach: Approach) -> Bool {
  if @stage != :catching_up or opposition(@shore, approach) >= 0.0 { return false }
  bypass = @bypass(approach)
  bypass.bearing(@flank, approach.hand) < 0.0 and not bypass.is_clear_on_either_flank()
}

pub fn is_far_behind(shore: Shore, approach: Approach) -> Bool {
  shore.gap_to(approach.hand) > longest_tail and shore.gap_to(approach.pose.center) > longest_tail
}

fn is_left_behind(approach: Approach) -> Bool {
  distance(approach.pose.center, meeting_place(approach)) > approach.longest_wait()
}

// A rake that has got ahead of the hand makes for where it's going to pass. Coming back to the hand
// itself would leave it facing the wrong way.
fn meeting_place(approach: Approach) -> Point {
  ahead = (-approach.lead()).clamp(0.0, approach.longest_wait())
  approach.just_past_hand() + approach.line * ahead
}

fn is_leaving(shore: Shore, approach: Approach) -> Bool {
  shore.edge_nearest(approach.hand).outward.dot(approach.line) > 0.0
}

// This is -1 if the rake and the hand are on the same side of the island, and 1 on opposite sides.
fn opposition(shore: Shore, approach: Approach) -> F64 {
  shore.edge_nearest(approach.pose.center).inward().dot(shore.edge_nearest(approach.hand).outward)
}
