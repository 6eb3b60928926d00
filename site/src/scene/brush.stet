// The few shapes that the whole picture is made of.
import browser
import math { tau }

pub type Pen = CanvasRenderingContext2D

pub fn box(pen: Pen, color: Str, x: F64, y: F64, width: F64, height: F64, radius: F64 = 0.0) {
  pen.fill_style = color
  pen.begin_path()
  pen.round_rect(x, y, width, height, radius)
  pen.fill()
}

pub fn oval(pen: Pen, color: Str, x: F64, y: F64, across: F64, down: F64) {
  pen.fill_style = color
  pen.begin_path()
  pen.ellipse(x, y, across, down, 0, 0, tau)
  pen.fill()
}

pub fn ring(pen: Pen, color: Str, x: F64, y: F64, radius: F64, thickness: F64) {
  pen.begin_path()
  pen.arc(x, y, radius, 0, tau)
  stroke(pen, color, thickness)
}

pub fn polygon(pen: Pen, color: Str, corners: [(F64, F64)]) {
  pen.fill_style = color
  pen.begin_path()
  for (x, y) in corners { pen.line_to(x, y) }
  pen.fill()
}

pub fn line(pen: Pen, color: Str, thickness: F64, points: [(F64, F64)], dashes: [F64] = []) {
  pen.begin_path()
  for (x, y) in points { pen.line_to(x, y) }
  stroke(pen, color, thickness, dashes: dashes)
}

// Strokes the pen's current path.
pub fn stroke(pen: Pen, color: Str, thickness: F64, dashes: [F64] = []) {
  pen.stroke_style = color
  pen.line_width = thickness
  pen.set_line_dash(dashes)
  pen.stroke()
}

pub fn fade(pen: Pen, top: F64, bottom: F64, upper: Str, lower: Str) -> CanvasGradient {
  gradient = pen.create_linear_gradient(0, top, 0, bottom)
  gradient.add_color_stop(0, upper)
  gradient.add_color_stop(1, lower)
  gradient
}

// A number from 0 to 1 that looks random, but is the same in every frame.
pub fn scatter(seed: Int) -> F64 { fraction((F64(seed) * 12.9898 + 1.0).sin() * 43758.5453) }

pub fn fraction(x: F64) -> F64 { x - x.floor() }
