// What a moving tooth does to the sand. It scoops out a furrow, pushes that sand to either side,
// and shoves a small heap along in front.
import math { tau }
import ./edge { Edge }
import ./furrows { has_inner_wall }
import ./grid { Area, Cell, Point, cell_at, cell_count }
import ./mold { Spot, mold }
import ./rake { Head, Pose, pitch, touches_no_stone }
import ./tray { Tray, level_depth }

// How far a fresh ridge stands above the sand's level, and a furrow below it, in grains. That's
// steeper than sand can stand, so the ridges slump a little behind the rake.
const relief = 84.0

// A tooth moves the sand from this far behind it to this far ahead.
const wake = 3.0
const heap_length = 8.0

// The last tooth on each side spills its ridge this far onto the sand beside the rake.
const spill_width = 3.0

// The teeth ride this many grains below the sand that's round them, which is what builds the heap.
const bite = 22.0

// A hand can't hold a rake perfectly level, so it only partly follows the lie of the sand.
const leveling = 0.25

// A cell near a tooth. `weight` falls from 1 to 0 at the edge of the rake's reach.
data Nearby { cell: Cell, ahead: F64, aside: F64, weight: F64 }

// The square of sand that a tooth can move. `forward` is -1 for one that's going backward, or
// else 1.
fn scoop(head: Head, pose: Pose, tooth: Int, forward: F64) -> Area {
  lead = pose.facing * forward * ((heap_length - wake) / 2.0)
  Area.around(head.tooth_at(pose, tooth) + lead, pitch)
}

spec fn is_by_a_tooth(head: Head, pose: Pose, cell: Cell) -> Bool {
  any tooth in 0..head.teeth {
    scoop(head, pose, tooth, 1.0).has(cell) or scoop(head, pose, tooth, -1.0).has(cell)
  }
}

// Drags each tooth through the sand, for a step of about one cell. Returns the area that changed.
pub fn plow(edit tray: Tray, head: Head, from: Pose, to: Pose) -> Area {
  proved require touches_no_stone(head, from, to, tray.stones)
  claim every cell in 0..cell_count {
    tray.grains[cell] == old tray.grains[cell] or is_by_a_tooth(head, to, cell)
  }

  for tooth in 0..head.teeth {
    // In a tight turn, the teeth on the inside go backward.
    travel = head.tooth_at(to, tooth) - head.tooth_at(from, tooth)
    forward = if travel.dot(to.facing) < 0.0 { -1.0 } else { 1.0 }
    mold(edit tray, furrow_shape(tray, cells_near(tray, head, to, tooth, forward)))
  }

  reach_of(head, to)
}

// A stroke that ends in open sand leaves its heap. One that has run into furrows which carry on its
// own, as when a ring closes, is flicked up so that the heap doesn't dam them. `staying`
// is how many teeth in the middle of the head stay in the sand.
pub fn lift_out(edit tray: Tray, head: Head, pose: Pose, staying: Int = 0) -> Area {
  claim every cell in 0..cell_count {
    tray.grains[cell] == old tray.grains[cell] or is_by_a_tooth(head, pose, cell)
  }

  if has_furrows_ahead(tray, head, pose) {
    for tooth in 0..head.teeth {
      if (2 * tooth + 1 - head.teeth).abs() < staying { continue }
      mold(edit tray, flicked_shape(tray, cells_near(tray, head, pose, tooth, 1.0)))
    }
  }

  reach_of(head, pose)
}

// This cuts straight on through the heap. It fades out, since the furrows ahead may be curving
// away.
fn flicked_shape(tray: Tray, cells: [Nearby]) -> List<Spot> {
  cells.map(near => {
    pressed = near.weight * min((heap_length - near.ahead) / 4.0, 1.0)
    pressed_spot(tray, near, F64(level_depth), pressed)
  })
}

fn has_furrows_ahead(tray: Tray, head: Head, pose: Pose) -> Bool {
  var joined = 0
  for tooth in 0..head.teeth {
    ahead = head.tooth_at(pose, tooth) + pose.facing * (heap_length + 2.0)
    if has_inner_wall(Edge { at: ahead, outward: pose.facing.perpendicular() }, tray) {
      joined += 1
    }
  }

  joined >= head.teeth - 1
}

fn reach_of(head: Head, pose: Pose) -> Area {
  Area.around(pose.center, head.half_span() + pitch + heap_length)
}

fn cells_near(tray: Tray, head: Head, pose: Pose, tooth: Int, forward: F64) -> List<Nearby> {
  claim every near in result { scoop(head, pose, tooth, forward).has(near.cell) }

  tip = head.tooth_at(pose, tooth)
  (along, across) = (pose.facing * forward, pose.facing.perpendicular())
  leftmost = -pitch / 2.0 - if tooth == 0 { spill_width } else { 0.0 }
  rightmost = pitch / 2.0 + if tooth == head.teeth - 1 { spill_width } else { 0.0 }
  area = scoop(head, pose, tooth, forward)

  var cells = List<Nearby>()
  for y in area.top..area.bottom {
    for x in area.left..area.right {
      (dx, dy) = (F64(x) - tip.x, F64(y) - tip.y)
      ahead = dx * along.x + dy * along.y
      aside = dx * across.x + dy * across.y
      cell = cell_at(x, y)
      if -wake <= ahead < heap_length and leftmost <= aside < rightmost and tray.is_open(cell) {
        cells.push(Nearby { cell, ahead, aside, weight: weight_at(ahead, aside) })
      }
    }
  }

  cells
}

// If a whole row of cells could leave a tooth's reach at once, it would leave a bump.
fn weight_at(ahead: F64, aside: F64) -> F64 {
  kept = 1.0 - max(aside.abs() - pitch / 2.0, 0.0) / spill_width
  kept * kept * min(min(ahead + wake, heap_length - ahead), 1.0)
}

// Level with the tooth, the sand takes the shape of a furrow between two ridges. Further ahead it's
// less and less disturbed, and that's where any spare sand piles up.
fn furrow_shape(tray: Tray, cells: [Nearby]) -> List<Spot> {
  level = riding_level(tray, cells)
  cells.map(near => {
    ahead = max(near.ahead / heap_length, 0.0)
    pressed = near.weight * max(1.0 - 3.0 * ahead, 0.0)
    share = near.weight * ahead * (1.0 - ahead) * (1.0 - ahead)
    Spot { ..pressed_spot(tray, near, level, pressed), share }
  })
}

// `pressed` is how far the cell is pressed into the shape of a furrow, from 0 to 1.
fn pressed_spot(tray: Tray, near: Nearby, level: F64, pressed: F64) -> Spot {
  furrow = level - relief * (tau * near.aside / pitch).cos()
  wanted = furrow * pressed + F64(tray.grains[near.cell]) * (1.0 - pressed)
  Spot { cell: near.cell, wanted, share: pressed }
}

fn riding_level(tray: Tray, cells: [Nearby]) -> F64 {
  var grains = 0.0, weight = 0.0
  for near in cells {
    grains += F64(tray.grains[near.cell]) * near.weight
    weight += near.weight
  }

  depth = if weight > 0.0 { grains / weight } else { 0.0 }
  depth + (F64(level_depth) - depth) * leveling - bite
}
