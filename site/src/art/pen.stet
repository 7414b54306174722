// Small drawing steps that the pictures share. Everything here is in pixels.
import browser
import math { tau }
import ../rules/vector { Vector }

pub type Pen = CanvasRenderingContext2D

pub const night = "#0b1026"
pub const cream = "#f6eedc"

// Gives the canvas a pixel for each of the screen's, and a pen that draws in the page's pixels.
pub fn sharp_pen(canvas: HTMLCanvasElement, size: Vector) -> Pen? {
  ratio = min(window.device_pixel_ratio, 2.0)
  width = (size.x * ratio).round().to_int_clamped(1, 8192)
  height = (size.y * ratio).round().to_int_clamped(1, 8192)
  if canvas.width != width { canvas.width = width }
  if canvas.height != height { canvas.height = height }
  pen = try canvas.get_context("2d")
  pen.set_transform(ratio, 0, 0, ratio, 0, 0)
  pen.line_cap = :round
  pen.line_join = :round
  pen
}

// Makes a color of the form "#rrggbb" translucent.
pub fn faded(color: Str, opacity: F64) -> Text {
  "{color}{(opacity * 255.0).round().to_int_clamped(0, 255).hex(2)}"
}

pub fn with_opacity(pen: Pen, opacity: F64, draw: fn()) {
  if opacity <= 0.0 { return }
  outer = pen.global_alpha
  pen.global_alpha = outer * opacity
  draw()
  pen.global_alpha = outer
}

pub fn trace_circle(pen: Pen, center: Vector, radius: F64) {
  pen.begin_path()
  pen.arc(center.x, center.y, radius, 0, tau)
}

pub fn trace_line(pen: Pen, points: [Vector]) {
  pen.begin_path()
  for point in points { pen.line_to(point.x, point.y) }
}

pub fn fill(pen: Pen, color: Str) {
  pen.fill_style = color
  pen.fill()
}

pub fn stroke(pen: Pen, color: Str, width: F64, dashes: [F64] = []) {
  pen.stroke_style = color
  pen.line_width = width
  pen.set_line_dash(dashes)
  pen.stroke()
}

pub fn disc(pen: Pen, center: Vector, radius: F64, color: Str) {
  trace_circle(pen, center, radius)
  fill(pen, color)
}

// A light that fades to nothing at `radius`.
pub fn glow(pen: Pen, center: Vector, radius: F64, color: Str, opacity: F64) {
  light = pen.create_radial_gradient(center.x, center.y, 0, center.x, center.y, radius)
  light.add_color_stop(0, faded(color, opacity))
  light.add_color_stop(0.4, faded(color, opacity * 0.35))
  light.add_color_stop(1, faded(color, 0.0))
  pen.fill_style = light
  trace_circle(pen, center, radius)
  pen.fill()
}

// Centered words, with a dark edge so that they can be read over lines.
pub fn label(
  pen: Pen,
  text: Str,
  center: Vector,
  color: Str,
  size: Int = 12,
  max_width: F64 = 999.0,
) {
  pen.font = "600 {size}px system-ui, sans-serif"
  pen.text_align = :center
  pen.text_baseline = :middle
  pen.set_line_dash(List<F64>())
  pen.stroke_style = faded(night, 0.85)
  pen.line_width = 4
  pen.stroke_text(text, center.x, center.y, max_width)
  pen.fill_style = color
  pen.fill_text(text, center.x, center.y, max_width)
}

expect faded("#102030", 0.5) == "#10203080" and faded("#102030", 0.0) == "#10203000"
