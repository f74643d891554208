// A rake whose teeth are in the sand. Other files propose where it should go, and it goes there
// only if no tooth would touch a stone on the way.
import ./grid { Area, Point, cell_at, height, width }
import ./stone { Stone }
import ./tray { Tray, is_under }

// The distance from one tooth to the next. It's the same for every head, so that their ripples
// match.
pub const pitch = 10.0
pub const tooth_radius = 1.5

pub table Head | teeth: Int {
  narrow       | 3
  medium       | 5
  wide         | 7
}

// The distance from the middle of the head to its last tooth.
pub fn Head.half_span(self) -> F64 { F64(@teeth - 1) * pitch / 2.0 }

// `facing` has a length of 1, and points along the handle.
pub data Pose { center: Point, facing: Point }

pub fn Pose.turned_if(self, is_turned: Bool) -> Pose {
  if is_turned { Pose { ..self, facing: -@facing } } else { self }
}

pub fn Head.tooth_at(self, pose: Pose, tooth: Int) -> Point {
  pose.center + pose.facing.perpendicular() * (F64(tooth) * pitch - @half_span())
}

// A rectangle that holds all that a tooth touches as it goes straight from one pose to another.
pub fn Head.area_crossed(self, tooth: Int, from: Pose, to: Pose) -> Area {
  Area.spanning(@tooth_at(from, tooth), @tooth_at(to, tooth), tooth_radius)
}

pub spec fn touches_no_stone(head: Head, from: Pose, to: Pose, stones: [Stone]) -> Bool {
  every tooth in 0..head.teeth { has_no_stone(head.area_crossed(tooth, from, to), stones) }
}

spec fn has_no_stone(area: Area, stones: [Stone]) -> Bool {
  every y in area.top..area.bottom {
    every x in area.left..area.right { not is_under(stones, cell_at(x, y)) }
  }
}

// What the check means, without its rectangles: no cell of a stone lies between where a tooth was
// and where it goes, or within a cell and a half of that.
pub proof fn stones_are_missed(
  head: Head,
  from: Pose,
  to: Pose,
  stones: [Stone],
  tooth: Int,
  x: Int,
  y: Int,
) {
  require touches_no_stone(head, from, to, stones), 0 <= tooth < head.teeth
  require 0 <= x < width, 0 <= y < height, is_under(stones, cell_at(x, y))

  spec a = head.tooth_at(from, tooth)
  spec b = head.tooth_at(to, tooth)
  claim not (min(a.x, b.x) - 1.5 <= F64(x) <= max(a.x, b.x) + 1.5
    and min(a.y, b.y) - 1.5 <= F64(y) <= max(a.y, b.y) + 1.5)
}

pub type Rake { pub readonly head: Head, pub readonly pose: Pose }

// Puts the teeth in the sand, unless one of them would come down on a stone.
pub fn Rake.lower(head: Head, pose: Pose, tray: Tray) -> Rake? {
  claim (result is not none) == touches_no_stone(head, pose, pose, tray.stones)
  claim if result is some(rake) { rake.head == head and identical(rake.pose, pose) }

  if is_way_clear(head, pose, pose, tray) { Rake { head, pose } } else { none }
}

// Returns false, and stays where it is, if a stone is in the way of any tooth.
pub fn Rake.move_to(edit self, pose: Pose, tray: Tray) -> Bool {
  claim result == touches_no_stone(@head, old @pose, pose, tray.stones)
  claim @head == old @head and identical(@pose, if result { pose } else { old @pose })

  if not is_way_clear(@head, @pose, pose, tray) { return false }
  @pose = pose
  true
}

fn is_way_clear(head: Head, from: Pose, to: Pose, tray: Tray) -> Bool {
  claim result == touches_no_stone(head, from, to, tray.stones)

  for tooth in 0..head.teeth {
    if not is_open(head.area_crossed(tooth, from, to), tray) { return false }
  }

  true
}

fn is_open(area: Area, tray: Tray) -> Bool {
  claim result == has_no_stone(area, tray.stones)

  for y in area.top..area.bottom {
    for x in area.left..area.right {
      if not tray.is_open(cell_at(x, y)) { return false }
    }
  }

  true
}
