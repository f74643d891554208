// Why the cell that a stone spills its sand into is always open.
part of bedding

proof fn spills_beyond_itself(stone: Stone) {
  require is_clear_of_rim(stone)
  claim not stone.covers(spill_of(stone))

  offset = middle_of(spill_of(stone)) - stone.center
  outside_circle(offset.x, offset.y, stone.reach())
}

proof fn spills_short_of(stone: Stone, other: Stone) {
  require is_clear_of_rim(stone), is_clear_of_rim(other), not are_crowded(stone, other)
  claim not other.covers(spill_of(stone))

  offset = middle_of(spill_of(stone)) - other.center
  apart = other.center - stone.center
  if offset.length_squared() <= other.reach() * other.reach() {
    would_be_crowded(offset.x, offset.y, apart.x, apart.y, other.reach(), stone.reach())
  }
}

proof fn outside_circle(x: F64, y: F64, radius: F64) {
  require 20.0 <= radius <= 51.0, x.abs() <= 800.0, y.abs() <= 800.0
  claim if x.abs() > radius + 0.1 { x * x + y * y > radius * radius }
}

// This is the triangle inequality. The spill is at (x, y) from the other stone, whose reach is `a`.
// That stone is at (dx, dy) from the new one, whose reach is `b`.
proof fn would_be_crowded(x: F64, y: F64, dx: F64, dy: F64, a: F64, b: F64) {
  require 20.0 <= a <= 51.0, 20.0 <= b <= 51.0
  require x.abs() <= 800.0, y.abs() <= 800.0, dx.abs() <= 800.0, dy.abs() <= 800.0
  require (x + dx).abs() <= b + 3.1, (y + dy).abs() <= 1.1
  require x * x + y * y <= a * a
  claim (dx * dx + dy * dy).sqrt() < b + a + 6.0

  outside_circle(x, y, a)
}
