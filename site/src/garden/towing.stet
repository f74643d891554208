// How a rake trails after the point that it's being drawn toward, and finds its way round things.
// This only proposes each pose. `Rake.move_to` has the last word.
import ./grid { Point, direction, inside_rim }
import ./rake { Head, Pose }
import ./terrain { Terrain }

// The head trails this far behind, which smooths out the tremor of a hand.
pub const leash = 20.0

// The head keeps room to turn, with this much to spare beyond its last tooth.
const spare_room = 4.5

// It starts to turn aside when it's this far from running out of room.
const warning = 18.0

// A hand that's deeper than this inside a shore has let go of its lane.
pub const deepest_lean = 17.0

pub fn room_needed(head: Head) -> F64 { head.half_span() + spare_room }

// A gap that's only just wide enough may still stop the head, so a sure way through needs a cell
// more.
pub fn ample_room(head: Head) -> F64 { room_needed(head) + 1.0 }

// However the head is turned there, its last tooth is over three cells outside every shore.
pub spec fn keeps_offshore(terrain: Terrain, head: Head, place: Point) -> Bool {
  every island in terrain.islands { island.shore.gap_to(place) > head.half_span() + 3.0 }
}

pub fn has_room(terrain: Terrain, head: Head, place: Point) -> Bool {
  claim if result { keeps_offshore(terrain, head, place) }

  room = room_needed(head)
  prove room - 0.5 >= head.half_span() + 3.0
  terrain.obstacles_near(place, room).all(edge => edge.gap_to(place) > room - 0.5)
}

// The nearest place where the head has room, if there's one close by.
pub fn place_with_room(terrain: Terrain, head: Head, wanted: Point) -> Point? {
  claim if result is some(place) { keeps_offshore(terrain, head, place) }

  room = room_needed(head)
  var place = inside_rim(wanted)
  for edge in terrain.obstacles_near(place, room) {
    place = inside_rim(place + edge.outward * max(room - edge.gap_to(place), 0.0))
  }

  if has_room(terrain, head, place) { place } else { none }
}

// Where a rake comes down for a hand at `wanted`, if there's room close by. Only stones and fences
// are in the way of one that ends up inside a shore.
pub fn place_to_come_down(terrain: Terrain, head: Head, wanted: Point) -> Point? {
  entered = terrain.entered_at(wanted)
  island = entered.harbor else return place_with_room(terrain, head, wanted)
  match place_with_room(entered, head, wanted) {
    some(place) if island.shore.gap_to(place) < 0.0 => place
    some(place) => place_with_room(terrain, head, place)

    // A hand that has no room inside may only be leaning in.
    none if island.shore.gap_to(wanted) > -deepest_lean => place_with_room(terrain, head, wanted)
    none => none
  }
}

// The pose after a step of up to one cell toward `aim`, or none if the rake can get no nearer. Both
// poses face the way that the rake is going.
pub fn next_pose(terrain: Terrain, head: Head, pose: Pose, aim: Point) -> Pose? {
  // The head never moves to where a tooth could be inside a shore.
  claim if result is some(next) and not identical(next.center, pose.center) {
    keeps_offshore(terrain, head, next.center)
  }

  toward = (aim - pose.center).normalize_or_zero()
  wanted = turned_aside(terrain, head, pose.center, toward)
  if wanted.dot(toward) < 0.15 { return none }

  // This turn puts the head on a circle through `aim`, so it follows a curve without cutting
  // inside. If it's facing well away, it slows down and pivots.
  error = pose.facing.cross(wanted).atan2(pose.facing.dot(wanted))
  sharpest = 1.0 / max(head.half_span(), leash)
  facing = pose.facing.rotate(direction((2.0 * error / leash).clamp(-sharpest, sharpest)))
  stride = (2.0 - 1.7 * error.abs()).clamp(0.0, 1.0)
  center = try place_with_room(terrain, head, pose.center + facing * stride)
  turned = Pose { ..pose, facing: facing.normalize_or_zero() }
  if (center - pose.center).dot(facing) >= 0.3 * stride - 1e-9 { return Pose { ..turned, center } }

  // A head that's up against something can still finish its pivot, or it would never get away.
  if error.abs() > 0.5 { turned } else { none }
}

// Bends a course, more and more as it nears an obstacle, until it runs along the obstacle's edge.
pub fn turned_aside(terrain: Terrain, head: Head, place: Point, toward: Point) -> Point {
  var course = toward
  for edge in terrain.obstacles_near(place, room_needed(head) + warning) {
    steepest = ((edge.gap_to(place) - room_needed(head)) / warning).clamp(0.0, 1.0).sqrt()
    if -course.dot(edge.outward) > steepest {
      course = edge.along(course) * (1.0 - steepest * steepest).sqrt() - edge.outward * steepest
    }
  }

  course
}
