// Places, directions and paths for a hand to take.
import ../garden/grid { Point, direction, distance, point }
import ../garden/shore { Shore }
import ../garden/stone { Stone }

pub const east = point(1.0, 0.0)
pub const south = point(0.0, 1.0)
pub const middle = point(384.0, 256.0)

// How a hand strays, by up to `cells` to each side. It takes `period` steps for each radian.
pub data Waver { cells: F64, period: F64, phase: F64 = 0.0 }

pub const steady = Waver { cells: 0.0, period: 1.0 }

// A generated `slowness` gives anything from a tremor to a slow drift.
pub fn Waver.drawn(cells: F64, slowness: u8, phase: F64 = 0.0) -> Waver {
  Waver { cells, period: 2.0 + F64(slowness) / 16.0, phase }
}

pub fn Waver.at(self, step: Int) -> F64 { @cells * (@phase + F64(step) / @period).sin() }

// A point for each `stride` cells of a line, from end to end. It first strays to the right.
pub fn Waver.along(self, from: Point, to: Point, stride: F64 = 2.0) -> List<Point> {
  way = (to - from).normalize_or_zero()

  // A slanting line may come out a hair short of its last stride.
  steps = (distance(from, to) / stride + 1e-6).to_int_clamped()
  List.filled_by(steps + 1, i => from + way * (stride * F64(i)) + way.perpendicular() * @at(i))
}

// A little more than once round a place.
pub fn Waver.round(self, center: Point, radius: F64) -> List<Point> {
  List.filled_by(140, i => center + direction(F64(i) / 20.0) * (radius + @at(i)))
}

// Where a loop round some stones starts and which way it goes, and how the hand wavers.
pub data Circuit { degrees: u16, is_clockwise: Bool, phase: u8, period: u8 }

// A hand that wavers any faster than this is cutting across a furrow, and can't take it up.
pub fn Circuit.gentle(self) -> Circuit { Circuit { ..self, period: 5 + @period % 7 } }

// A point for each two cells of a loop that goes a little more than once round, `gap` from the
// shore.
pub fn Circuit.round(self, stones: [Stone], gap: F64, waver: F64 = 7.0) -> List<Point> {
  shore = Shore.round(stones)
  var line = shore.edge_nearest(stones[0].center + direction(F64(@degrees).to_radians()) * 999.0)
  shake = Waver { cells: waver, period: 5.0 + F64(@period % 12), phase: F64(@phase) }
  var path = List<Point>()
  for i in 0..shore.outline(2.0).size + (3.2 * gap).to_int_clamped() + 20 {
    path.push(line.moved_out(gap + shake.at(i)).at)
    onward = line.outward.perpendicular() * if @is_clockwise { 2.0 } else { -2.0 }
    line = shore.edge_nearest(line.moved_out(gap).at + onward)
  }

  path
}
