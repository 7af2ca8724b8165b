// Fits the scene to a canvas, and keeps ready the parts that never change.
import browser
import ../rules/point { Point, point }
import ./backdrop
import ./brush { Pen }
import ./sponge

pub const scene_width = 1000.0
pub const scene_height = 720.0

// `behind` goes under the shrimp, and `lattice` over them.
pub data Easel { pen: Pen, behind: Pen, lattice: Pen }

pub fn easel_for(canvas: HTMLCanvasElement) -> Easel? {
  Easel {
    pen: try canvas.get_context("2d"),
    behind: try document.create_element("canvas").get_context("2d"),
    lattice: try document.create_element("canvas").get_context("2d"),
  }
}

// Starts afresh if the canvas is new, has changed size, or has been wiped by the browser.
pub fn Easel.fit(self) {
  canvas = @pen.canvas
  sharpness = min(window.device_pixel_ratio, 2.0)
  width = (F64(canvas.client_width) * sharpness).to_int_clamped(1, 8192)
  height = (F64(canvas.client_height) * sharpness).to_int_clamped(1, 8192)
  pens = [@pen, @behind, @lattice]
  if (width, height) == (canvas.width, canvas.height) and pens.all(is_set_up) { return }

  for pen in pens { resize(pen, F64(width), F64(height)) }
  backdrop.draw(@behind)
  sponge.draw_back(@behind)
  sponge.draw_front(@lattice)
}

// The scene is as large as fits, and stands on the middle of the bottom edge. The style sheet puts
// the buttons that lie over it in the same box.
fn corner_and_scale(width: F64, height: F64) -> (Point, F64) {
  scale = min(width / scene_width, height / scene_height)
  (point((width - scene_width * scale) / 2.0, height - scene_height * scale), scale)
}

// Where a pixel of a canvas of this size lies in the scene.
pub fn to_scene(pixel: Point, width: F64, height: F64) -> Point {
  (corner, scale) = corner_and_scale(width, height)
  (pixel - corner) / scale
}

fn resize(pen: Pen, width: F64, height: F64) {
  pen.canvas.width = width
  pen.canvas.height = height
  (corner, scale) = corner_and_scale(width, height)
  pen.translate(corner.x, corner.y)
  pen.scale(scale, scale)
  pen.line_cap = :round
  pen.line_join = :round
}

// A browser that resets its graphics wipes a canvas and its pen's settings, but keeps its size.
fn is_set_up(pen: Pen) -> Bool { pen.line_join == :round }

pub fn Easel.paste(self, layer: Pen) {
  @pen.save()
  @pen.reset_transform()
  @pen.draw_image(layer.canvas, 0, 0)
  @pen.restore()
}
