// The few shapes that every picture is made of.
import browser
import math { tau }

pub type Pen = CanvasRenderingContext2D

pub const ink = "#2b1a17"

pub fn box(pen: Pen, x: F64, y: F64, width: F64, height: F64, color: Str, radius: F64 = 0.0) {
  pen.begin_path()
  pen.round_rect(x, y, width, height, radius)
  fill(pen, color)
}

pub fn oval(pen: Pen, x: F64, y: F64, radius_x: F64, radius_y: F64, color: Str) {
  pen.begin_path()
  pen.ellipse(x, y, radius_x, radius_y, 0, 0, tau)
  fill(pen, color)
}

pub fn disc(pen: Pen, x: F64, y: F64, radius: F64, color: Str) {
  oval(pen, x, y, radius, radius, color)
}

pub fn line(pen: Pen, points: [(F64, F64)], color: Str, width: F64) {
  trace_points(pen, points)
  stroke(pen, color, width)
}

pub fn polygon(pen: Pen, points: [(F64, F64)], color: Str) {
  trace_points(pen, points)
  fill(pen, color)
}

fn trace_points(pen: Pen, points: [(F64, F64)]) {
  pen.begin_path()
  for (x, y) in points { pen.line_to(x, y) }
}

pub fn fill(pen: Pen, color: Str) {
  pen.fill_style = color
  pen.fill()
}

pub fn stroke(pen: Pen, color: Str, width: F64) {
  pen.stroke_style = color
  pen.line_width = width
  pen.line_cap = :round
  pen.line_join = :round
  pen.stroke()
}

// `color` has to be written as #rrggbb, since its opacity is added on the end.
pub fn glow(pen: Pen, x: F64, y: F64, radius: F64, color: Str, opacity: F64) {
  light = pen.create_radial_gradient(x, y, 0, x, y, radius)
  light.add_color_stop(0, "{color}{(opacity * 255.0).to_int_clamped(0, 255).hex(2)}")
  light.add_color_stop(1, "{color}00")
  pen.fill_style = light
  pen.fill_rect(x - radius, y - radius, 2.0 * radius, 2.0 * radius)
}

pub fn set_font(pen: Pen, size: F64) {
  pen.font = "bold {size}px 'Trebuchet MS', Arial, sans-serif"
  pen.text_align = :center
  pen.text_baseline = :middle
}

pub fn write(pen: Pen, text: Str, x: F64, y: F64, size: F64, color: Str) {
  set_font(pen, size)
  pen.fill_style = color
  pen.fill_text(text, x, y)
}

// Draws with the origin moved to a point, and then puts the pen back as it was.
pub fn placed(pen: Pen, x: F64, y: F64, draw: fn()) {
  pen.save()
  pen.translate(x, y)
  draw()
  pen.restore()
}

// A number from 0 to 1 that looks random, but is the same in every frame.
pub fn scatter(seed: Int) -> F64 {
  ((F64(seed) * 12.9898 + 1.0).sin() * 43758.5453).floor_mod(1.0)
}
