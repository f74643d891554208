// A rake from when it comes down until it's lifted. It's drawn along a step at a time, and marks
// its furrows as it goes.
import ./furrows { mark_spacing }
import ./garden { Garden }
import ./grid { Point, distance }
import ./rake { Head, Pose, Rake, touches_no_stone }
import ./terrain { Terrain }
import ./towing

pub type TowedRake {
  pub readonly rake: Rake,
  // A rake can be pushed as well as pulled.
  is_pushed: Bool = false,
  // This is none until it has taken a step.
  last_marked: Pose? = none,
}

pub fn TowedRake.new(rake: Rake) -> TowedRake { TowedRake { rake } }

pub fn TowedRake.has_dug(self) -> Bool { @last_marked is not none }

// Its pose, facing the way that it's going. That's away from the handle if it's being pushed.
pub fn TowedRake.going(self) -> Pose { @rake.pose.turned_if(@is_pushed) }

// Returns false if something is in the way. An aim that's behind the rake pushes it back, unless it
// `pivots`, which keeps it handle first. The furrows are marked with the number of the `stroke`.
pub fn TowedRake.step_toward(
  edit self,
  edit garden: Garden,
  terrain: Terrain,
  aim: Point,
  pivots: Bool,
  stroke: Int,
) -> Bool {
  claim @rake.head == old @rake.head
  claim if not result { identical(@rake, old @rake) }
  claim if result {
    touches_no_stone(@rake.head, old @rake.pose, @rake.pose, old garden.tray.stones)
  }

  is_behind = @going().facing.dot((aim - @rake.pose.center).normalize_or_zero()) < -0.6
  if is_behind and not pivots { @is_pushed = not @is_pushed }

  from = @going()
  onward = towing.next_pose(terrain, @rake.head, from, aim) else return false
  if not garden.drag_teeth(edit @rake, onward.turned_if(@is_pushed)) { return false }
  @mark_furrows(edit garden, stroke, from, onward)
  true
}

fn TowedRake.mark_furrows(edit self, edit garden: Garden, stroke: Int, from: Pose, to: Pose) {
  if @last_marked is some(last) {
    // In a turn, the outermost tooth goes further than the middle of the head.
    swing = distance(last.facing, to.facing) * @rake.head.half_span()
    if distance(last.center, to.center) + swing < mark_spacing { return }
  }

  garden.record_furrows(stroke, @rake.head, @last_marked else from, to)
  @last_marked = to
}

// Returns false if one of the new teeth would come down on a stone.
pub fn TowedRake.change_head(edit self, edit garden: Garden, head: Head) -> Bool {
  claim result == touches_no_stone(head, old @rake.pose, old @rake.pose, old garden.tray.stones)
  claim if result { @rake.head == head and identical(@rake.pose, old @rake.pose) }
  claim if not result { identical(self, old self) and identical(garden, old garden) }

  refitted = Rake.lower(head, @rake.pose, garden.tray) else return false
  @lift(edit garden, staying: head.teeth)
  @rake = refitted
  true
}

// Ends the furrows of all but `staying` teeth in the middle of the head.
pub fn TowedRake.lift(self, edit garden: Garden, staying: Int = 0) {
  if @has_dug() { garden.lift_teeth(@rake, @is_pushed, staying) }
}
