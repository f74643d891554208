// A gap beside a stone or an island that the hand is making for, and that the rim or a fence leaves
// too narrow for the rake.
import ./approach { Approach }
import ./edge { Edge }
import ./flank { Flank }
import ./grid { Point, distance, inside_rim }
import ./terrain { Terrain }
import ./towing { ample_room, room_needed }

pub data Pinch {
  open_flank: Flank,
  // The place on the rim or the fence where the gap is tightest.
  wall: Point,
  // Until this is true, the hand may yet stop short of the gap.
  is_entered: Bool,
}

// An edge that the head can't pass, and the place on the rim or a fence that's too close to it.
data Narrows { edge: Edge, wall: Point }

// This is none unless the rake is about to run into the gap, and the other side has room.
pub fn pinch_beside(outline: [Edge], terrain: Terrain, approach: Approach) -> Pinch? {
  right = narrows_on(:right, outline, terrain, approach)
  left = narrows_on(:left, outline, terrain, approach)
  if right.is_empty() == left.is_empty() { return none }
  (open_flank, narrows) = if right.is_empty() { (Flank.right, left) } else { (Flank.left, right) }
  tightest = try narrows.min_by(it => distance(it.edge.at, it.wall))
  if not tightest.is_ahead(outline, approach, open_flank.other()) { return none }

  // The rake has to swing before it comes to the gap's mouth, or is turned aside toward it.
  (center, room) = (approach.pose.center, room_needed(approach.head))
  to_mouth = try narrows.map(it => (it.edge.moved_out(room).at - center).dot(approach.line)).min()
  ahead = center + approach.line * approach.turning_radius()
  if to_mouth > approach.swinging_room() and not is_within(outline, ahead, room) { return none }

  is_entered = approach.lead() > min(to_mouth, approach.swinging_room())
    or is_within(outline, approach.hand, approach.margin())
  Pinch { open_flank, wall: tightest.wall, is_entered }
}

fn narrows_on(
  flank: Flank,
  outline: [Edge],
  terrain: Terrain,
  approach: Approach,
) -> List<Narrows> {
  room = ample_room(approach.head)
  flank.edges_of(outline, approach.line)
    .filter_map(edge => Narrows { edge, wall: try terrain.wall_beside(edge, room) })
}

// Whether the rake is being drawn toward these narrows, which are on `flank` of the outline. It
// isn't if it will pass on the open side anyway, or behind the wall.
fn Narrows.is_ahead(self, outline: [Edge], approach: Approach, flank: Flank) -> Bool {
  // A hand that leans over the rim is still in the gap.
  (center, hand) = (approach.pose.center, inside_rim(approach.hand))
  (outward, slack) = (flank.outward(approach.line), approach.margin() / 2.0)
  is_on_this_side =
    @edge.gap_to(center) > 0.0 or outline.any(edge => (hand - edge.at).dot(outward) > 0.0)
  is_on_this_side
    and [hand, center].all(place => (place - @wall).dot(outward) < slack)
    and (center - @wall).dot(approach.line) < slack
}

fn is_within(outline: [Edge], place: Point, gap: F64) -> Bool {
  outline.any(edge => distance(edge.at, place) < gap)
}
