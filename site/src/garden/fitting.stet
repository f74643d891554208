// The width of a stroke's rake, and the terrain that goes with it.
//
// A stroke has two widths only while a wider head is waiting for room. The rake then has the teeth
// of the one, and is steered toward room for the other.
import ./approach { Approach }
import ./garden { Garden }
import ./grid { Point }
import ./rake { Head }
import ./sweep { Sweep }
import ./terrain { Terrain }
import ./towing { has_room, keeps_offshore, room_needed }

// A head that's to take the place of the one in the sand, and the terrain for its width.
pub data Refit { head: Head, terrain: Terrain }

pub type Fitting {
  // The head that's in the sand, or that will come down.
  pub readonly head: Head,
  pub readonly terrain: Terrain,
  pub readonly awaited: Refit? = none,
}

pub fn Fitting.new(head: Head, take terrain: Terrain) -> Fitting { Fitting { head, terrain } }

// The head that the rake has, or will have as soon as there's room.
pub fn Fitting.chosen_head(self) -> Head { @awaited?.head else @head }

pub fn Fitting.choose(edit self, garden: Garden, head: Head) {
  @awaited = if head == @head { none } else { Refit { head, terrain: Terrain.of(garden, head) } }
}

// The refit that's awaited, if its head has room to take over at `place`.
pub fn Fitting.ready_at(self, place: Point) -> Refit? {
  claim if result is some(refit) {
    refit.head == @chosen_head() and keeps_offshore(refit.terrain, refit.head, place)
  }

  Refit { head, terrain } = try @awaited
  taken_over = terrain.taken_over_at(place, room_needed(head), @terrain)
  if has_room(taken_over, head, place) { Refit { head, terrain: taken_over } } else { none }
}

pub fn Fitting.put_on(edit self, take refit: Refit) { self = Fitting(refit.head, refit.terrain) }

// The rake comes down at `place`, which may be inside a shore.
pub fn Fitting.enter_at(edit self, place: Point) { @terrain = @terrain.entered_at(place) }

// A rake has come out of an island once it has room to turn outside the shore. Returns whether it
// has just done so.
pub fn Fitting.come_out_at(edit self, place: Point) -> Bool {
  island = @terrain.harbor else return false
  if island.shore.gap_to(place) <= room_needed(@head) { return false }
  @terrain.close_harbor()
  true
}

// A rake that's waiting to widen gives the wider one's berth, if that could go the same way.
pub fn Fitting.approach_on(self, sweep: Sweep, approach: Approach) -> Approach {
  Refit { head, terrain } = @awaited else return approach
  wider = Approach { ..approach, head }
  if sweep.belongs_in(terrain) and sweep.has_room(terrain, wider) { wider } else { approach }
}
