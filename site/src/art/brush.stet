// Short ways to put shapes on the canvas. A path is written as it is in SVG.
import browser
import math { tau }
import ../rules/point { Point }

pub type Pen = CanvasRenderingContext2D

// Doors and shrimp share one scale, so the picture tells the truth about what fits.
pub const units_per_mm = 3.6

pub fn fill(pen: Pen, path: Str, color: Str) {
  pen.fill_style = color
  pen.fill(Path2D(path), :nonzero)
}

pub fn stroke(pen: Pen, path: Str, color: Str, width: F64) {
  pen.stroke_style = color
  pen.line_width = width
  pen.stroke(Path2D(path))
}

pub fn oval(pen: Pen, at: Point, half_width: F64, half_height: F64, color: Str, tilt: F64 = 0.0) {
  pen.fill_style = color
  pen.begin_path()
  pen.ellipse(at.x, at.y, half_width, half_height, tilt, 0, tau)
  pen.fill()
}

pub fn dot(pen: Pen, at: Point, radius: F64, color: Str) { oval(pen, at, radius, radius, color) }

// A soft light. `rgb` is three numbers, such as "255 220 160".
pub fn glow(pen: Pen, at: Point, radius: F64, rgb: Str, strength: F64) {
  light = pen.create_radial_gradient(at.x, at.y, 0, at.x, at.y, radius)
  light.add_color_stop(0, "rgb({rgb} / {strength})")
  light.add_color_stop(0.45, "rgb({rgb} / {strength * 0.35})")
  light.add_color_stop(1, "rgb({rgb} / 0)")
  pen.fill_style = light
  pen.fill_rect(at.x - radius, at.y - radius, radius * 2.0, radius * 2.0)
}

// Fills a path with a color that changes from one height to another.
pub fn shade(pen: Pen, path: Str, top: (F64, Str), bottom: (F64, Str)) {
  colors = pen.create_linear_gradient(0, top.0, 0, bottom.0)
  colors.add_color_stop(0, top.1)
  colors.add_color_stop(1, bottom.1)
  pen.fill_style = colors
  pen.fill(Path2D(path), :nonzero)
}

// Draws with the origin moved to `at`, and then puts the pen back as it was.
pub fn placed(pen: Pen, at: Point, scale: F64, draw: fn()) {
  pen.save()
  pen.translate(at.x, at.y)
  pen.scale(scale, scale)
  draw()
  pen.restore()
}

// A number from 0 to 1 that looks random, but is the same on every frame. `salt` picks which of a
// speck's numbers it is.
pub fn scatter(index: Int, salt: Int) -> F64 {
  ((F64(index) * 12.9898 + F64(salt) * 78.233).sin() * 43758.5453).floor_mod(1.0)
}

// Goes from 0 to 1 as `share` does, but starts and stops gently.
pub fn ease(share: F64) -> F64 {
  limited = share.clamp(0.0, 1.0)
  limited * limited * (3.0 - 2.0 * limited)
}
