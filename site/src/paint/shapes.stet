// Small strokes of the pen that all the pictures use.
import browser
import math { tau }

pub type Pen = CanvasRenderingContext2D
pub type Point = (F64, F64)

// A number from 0 to 1 that looks random, but is the same in every frame.
pub fn scatter(index: Int, salt: Int) -> F64 {
  ((F64(index) * 12.9898 + F64(salt) * 78.233).sin() * 43_758.5453).floor_mod(1.0)
}

pub fn trace_line(pen: Pen, points: [Point]) {
  pen.begin_path()
  for (x, y) in points { pen.line_to(x, y) }
}

pub fn stroke_line(pen: Pen, points: [Point], color: Str, width: F64) {
  trace_line(pen, points)
  pen.stroke_style = color
  pen.line_width = width
  pen.stroke()
}

pub fn fill_polygon(pen: Pen, points: [Point], color: Str) {
  trace_line(pen, points)
  pen.fill_style = color
  pen.fill()
}

// A closed curve that rounds off each point. A point that's given twice makes a corner.
pub fn trace_blob(pen: Pen, points: [Point]) {
  pen.begin_path()
  last = points[points.size - 1]
  pen.move_to((last.0 + points[0].0) / 2.0, (last.1 + points[0].1) / 2.0)
  for i, (x, y) in points {
    next = points[(i + 1) % points.size]
    pen.quadratic_curve_to(x, y, (x + next.0) / 2.0, (y + next.1) / 2.0)
  }
}

pub fn fill_blob(pen: Pen, points: [Point], color: Str) {
  trace_blob(pen, points)
  pen.fill_style = color
  pen.fill()
}

pub fn fill_circle(pen: Pen, x: F64, y: F64, radius: F64, color: Str) {
  pen.begin_path()
  pen.arc(x, y, radius, 0, tau)
  pen.fill_style = color
  pen.fill()
}

// Makes the next fill run from one color at the height `top` to another at `bottom`.
pub fn shade(pen: Pen, top: F64, top_color: Str, bottom: F64, bottom_color: Str) {
  gradient = pen.create_linear_gradient(0, top, 0, bottom)
  gradient.add_color_stop(0, top_color)
  gradient.add_color_stop(1, bottom_color)
  pen.fill_style = gradient
}

pub fn stroke_dashed(pen: Pen, points: [Point], color: Str) {
  pen.set_line_dash([3.0, 6.0])
  stroke_line(pen, points, color, 1.5)
  pen.set_line_dash(List<F64>())
}

pub fn write(pen: Pen, text: Str, at: Point, color: Str, align: CanvasTextAlign) {
  pen.font = "600 13px system-ui, sans-serif"
  pen.text_align = align
  pen.text_baseline = :middle
  pen.fill_style = color
  pen.fill_text(text, at.0, at.1)
}
