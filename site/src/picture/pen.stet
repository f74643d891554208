// Small helpers for drawing on a 2D canvas.
import browser
import math
import ../garden/grid { Point }
import ./light { Color, Light, to_byte }

pub type Pen = CanvasRenderingContext2D

// The CSS color of a material that gets `sun` times as much sun as level ground does.
pub fn lit(material: Color, light: Light, sun: F64 = 1.0) -> Text {
  energy = material.times(light.sun * sun + light.sky)
  "rgb({to_byte(energy.x)} {to_byte(energy.y)} {to_byte(energy.z)})"
}

pub fn shade(opacity: F64) -> Text { "rgb(22 16 30 / {opacity})" }

// A number from 0 to 1 that looks random, and is the same each time that it's asked for.
pub fn scatter(item: Int, question: Int) -> F64 {
  ((F64(item) * 12.9898 + F64(question) * 78.233).sin() * 43758.5453).floor_mod(1.0)
}

// Adds a line to the path that's being built.
pub fn trace(pen: Pen, from: Point, to: Point) {
  pen.move_to(from.x, from.y)
  pen.line_to(to.x, to.y)
}

pub fn stroke(pen: Pen, color: Str, width: F64) {
  pen.stroke_style = color
  pen.line_width = width
  pen.stroke()
}

pub fn line(pen: Pen, from: Point, to: Point, color: Str, width: F64) {
  pen.begin_path()
  trace(pen, from, to)
  stroke(pen, color, width)
}

pub fn disc(pen: Pen, center: Point, radius: F64, color: Str) {
  pen.begin_path()
  pen.arc(center.x, center.y, radius, 0, math.tau)
  pen.fill_style = color
  pen.fill()
}

// A picture that's worked out a pixel at a time, and then drawn like any other.
pub type Bitmap { pub readonly canvas: OffscreenCanvas, image: ImageData }

pub fn Bitmap.new(width: Int, height: Int) -> Bitmap {
  Bitmap { canvas: OffscreenCanvas(width, height), image: ImageData(width, height) }
}

// `fill` is given red, green, blue and opacity for each pixel, row by row.
pub fn Bitmap.update(self, fill: pure fn(edit [u8]) uses nothing) {
  @image.data.update(fill)
  context = @canvas.get_context("2d") else panic("a new canvas has a 2D context")
  context.put_image_data(@image, 0, 0)
}
