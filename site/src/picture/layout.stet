// How the garden lies on the canvas. On a tall screen it's turned on its side, to fill more of it.
import ../garden/grid { Point, point, width }

// The width of the wooden frame round the sand.
pub const frame = 22.0

pub const scene_width = F64(width) + 2.0 * frame

// The size of the canvas, in any kind of pixels.
pub data Layout { width: F64, height: F64 }

pub fn Layout.is_turned(self) -> Bool { @height > @width }

pub fn Layout.pixels_per_cell(self) -> F64 { max(@width, @height) / scene_width }

// The place in the garden that's under a point of the canvas.
pub fn Layout.place_at(self, x: F64, y: F64) -> Point {
  upright = if @is_turned() { point(y, @width - x) } else { point(x, y) }
  upright * (1.0 / @pixels_per_cell()) - point(frame + 0.5, frame + 0.5)
}

expect Layout { width: 1624.0, height: 1112.0 }.place_at(65.0, 45.0) == point(10.0, 0.0)
expect Layout { width: 1112.0, height: 1624.0 }.place_at(1067.0, 65.0) == point(10.0, 0.0)
