// Remembers where earlier strokes ran, so that the rake can line up with them.
import ./edge { Edge }
import ./grid { Point, cell_nearest }
import ./rake { Head, Pose, pitch }
import ./tray { Tray }

// A stroke leaves a pair of marks each time that it has gone this far.
pub const mark_spacing = 3.0

// A furrow that's shallower than this many grains is too faint to follow.
const faintest = 24

// A place in the outermost furrow of a stroke, which faces away from the stroke's other furrows.
// There are `further_in` of those.
pub data Mark { edge: Edge, stroke: Int, further_in: Int }

pub type Furrows { pub readonly marks: List<Mark> = [] }

pub fn Furrows.new() -> Furrows { Furrows {} }

// Marks the two sides of a stroke, and forgets the furrows that it's about to plow through. The
// pose has to face the way that the rake is going.
pub fn Furrows.record(edit self, stroke: Int, head: Head, pose: Pose) {
  across = pose.facing.perpendicular()
  @marks.retain(mark => {
    offset = mark.edge.at - pose.center
    is_in_front = 0.5 < offset.dot(pose.facing) < 3.0 * mark_spacing
    not (is_in_front and offset.dot(across).abs() < head.half_span() + 0.6 * pitch)
  })

  for outward in [across, -across] {
    @marks.push(Mark {
      edge: Edge { at: pose.center + outward * head.half_span(), outward },
      stroke,
      further_in: head.teeth - 1,
    })
  }
}

// Forgets the furrows that can't be seen any more, whatever it was that filled them in.
pub fn Furrows.forget_faded(edit self, tray: Tray) {
  @marks = @marks.filter_map(mark => mark.outermost_left(tray))
}

// Where a stroke's last furrow has gone, the mark moves in to the first that's still there.
fn Mark.outermost_left(self, tray: Tray) -> Mark? {
  if is_visible(@edge, tray) { return self }
  for lost in 1..=@further_in {
    edge = @edge.moved_out(-pitch * F64(lost))

    // A later stroke may have crossed here, and its furrows would pass at a single place.
    along = edge.outward.perpendicular()
    if [-4.0, 0.0, 4.0].all(step => is_visible(Edge { ..edge, at: edge.at + along * step }, tray)) {
      return Mark { ..self, edge, further_in: @further_in - lost }
    }
  }

  none
}

pub fn is_visible(furrow: Edge, tray: Tray) -> Bool {
  floor = cell_nearest(furrow.at)
  ridge = cell_nearest(furrow.moved_out(-pitch / 2.0).at)
  tray.is_open(floor) and tray.grains[ridge] - tray.grains[floor] >= faintest
}
