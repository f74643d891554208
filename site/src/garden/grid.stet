// The tray is a grid of cells. Every length in the garden is measured in cells, with y pointing
// down.
import vectors

pub const width = 768
pub const height = 512
pub const cell_count = width * height

// Cells are numbered row by row, from the top left.
pub type Cell = Int where 0 <= it < cell_count

// A place or a direction. The cell in column x and row y has its middle at the point (x, y).
pub type Point = vectors.Vec2<F64>

pub fn point(x: F64, y: F64) -> Point { vectors.vec2(x, y) }

pub fn direction(angle: F64) -> Point { point(angle.cos(), angle.sin()) }

pub fn distance(from: Point, to: Point) -> F64 { (to - from).length() }

// The turn from one direction to another, in radians. It's positive if it's clockwise.
pub fn angle_between(from: Point, to: Point) -> F64 { from.cross(to).atan2(from.dot(to)) }

pub fn cell_at(x: Int, y: Int) -> Cell {
  require 0 <= x < width, 0 <= y < height

  y * width + x
}

pub fn middle_of(cell: Cell) -> Point { point(F64(cell % width), F64(cell / width)) }

// For a point outside the tray, this is the nearest cell along the rim.
pub fn cell_nearest(place: Point) -> Cell {
  claim if 0.0 <= place.x <= F64(width - 1) { (middle_of(result).x - place.x).abs() <= 0.6 }
  claim if 0.0 <= place.y <= F64(height - 1) { (middle_of(result).y - place.y).abs() <= 0.6 }

  cell_at(rounded(place.x, width - 1), rounded(place.y, height - 1))
}

fn rounded(value: F64, last: Column) -> Int {
  claim 0 <= result <= last
  claim if 0.0 <= value <= F64(last) { (F64(result) - value).abs() <= 0.6 }

  value.round().to_int_clamped(0, last)
}

// The nearest point that's at least `margin` inside the rim.
pub fn inside_rim(place: Point, margin: F64 = 0.0) -> Point {
  point(
    place.x.clamp(margin, F64(width - 1) - margin),
    place.y.clamp(margin, F64(height - 1) - margin),
  )
}

pub fn is_on_sand(place: Point) -> Bool { inside_rim(place) == place }

// A rectangle of cells in the tray. It stops short of the column `right` and the row `bottom`.
pub data Area { left: Column, top: Row, right: Column, bottom: Row }

pub type Column = Int where 0 <= it <= width
pub type Row = Int where 0 <= it <= height

pub const whole_tray = Area { left: 0, top: 0, right: width, bottom: height }

// An area that holds every cell within `margin` of the rectangle with corners `a` and `b`.
pub fn Area.spanning(a: Point, b: Point, margin: F64) -> Area {
  claim every x in 0..width {
    if min(a.x, b.x) - margin <= F64(x) <= max(a.x, b.x) + margin {
      result.left <= x < result.right
    }
  }

  claim every y in 0..height {
    if min(a.y, b.y) - margin <= F64(y) <= max(a.y, b.y) + margin {
      result.top <= y < result.bottom
    }
  }

  (left, right) = run_between(min(a.x, b.x) - margin, max(a.x, b.x) + margin, width)
  (top, bottom) = run_between(min(a.y, b.y) - margin, max(a.y, b.y) + margin, height)
  Area { left, top, right, bottom }
}

// The start and the end of a run of columns or rows that takes in all those from `low` to `high`.
fn run_between(low: F64, high: F64, count: Column) -> (Int, Int) {
  claim 0 <= result.0 <= count and 0 <= result.1 <= count
  claim every n in 0..count {
    if low <= F64(n) <= high { result.0 <= n < result.1 }
  }

  (low.to_int_clamped(0, count), high.to_int_clamped(-1, count - 1) + 1)
}

pub fn Area.around(center: Point, margin: F64) -> Area { Area.spanning(center, center, margin) }

pub fn Area.has(self, cell: Cell) -> Bool {
  @left <= cell % width < @right and @top <= cell / width < @bottom
}

pub fn Area.overlaps(self, other: Area) -> Bool {
  @left < other.right and other.left < @right and @top < other.bottom and other.top < @bottom
}

pub fn Area.grown(self, margin: u8) -> Area {
  Area {
    left: max(@left - margin, 0),
    top: max(@top - margin, 0),
    right: min(@right + margin, width),
    bottom: min(@bottom + margin, height),
  }
}

expect Area.around(point(10.0, 20.5), 2.0) == Area { left: 8, top: 18, right: 13, bottom: 23 }
expect Area.around(point(0.0, 511.0), 3.0) == Area { left: 0, top: 508, right: 4, bottom: 512 }
expect cell_nearest(point(-40.0, 1.6)) == cell_at(0, 2)
expect middle_of(cell_at(5, 7)) == point(5.0, 7.0)
