// Plain shapes on a canvas, measured in the model's meters.
import browser
import math { tau }

import ../rules/vector { Vector }
import ./camera { Camera }

// A pixel is the width of one CSS pixel in meters, for marks that have to stay legible on a phone.
// A hurried brush leaves out fine detail.
pub type Brush {
  pub readonly pen: CanvasRenderingContext2D,
  pub readonly pixel: F64,
  pub readonly is_hurried: Bool,
}

// Wipes the canvas, and matches it to its size on the screen.
pub fn Brush.on_blank(canvas: HTMLCanvasElement, is_hurried: Bool = false) -> Brush? {
  pen = try canvas.get_context("2d")
  view = camera_of(canvas)
  ratio = window.device_pixel_ratio
  width = (view.width * ratio).round().to_int_clamped()
  height = (view.height * ratio).round().to_int_clamped()
  if canvas.width != width { canvas.width = width }
  if canvas.height != height { canvas.height = height }

  pen.reset_transform()
  pen.clear_rect(0, 0, width, height)
  scale = view.pixels_a_meter() * ratio
  origin = view.to_pixels(Vector {}) * ratio
  pen.set_transform(scale, 0, 0, -scale, origin.x, origin.y)
  pen.line_cap = :round
  pen.line_join = :round
  Brush { pen, pixel: 1.0 / view.pixels_a_meter(), is_hurried }
}

pub fn camera_of(canvas: HTMLCanvasElement) -> Camera {
  Camera { width: F64(canvas.client_width), height: F64(canvas.client_height) }
}

pub fn rectangle(left: F64, bottom: F64, right: F64, top: F64) -> List<Vector> {
  [Vector(left, bottom), Vector(right, bottom), Vector(right, top), Vector(left, top)]
}

pub fn outline(corners: [(F64, F64)]) -> List<Vector> { corners.map(((x, y)) => Vector(x, y)) }

pub fn Brush.path(self, points: [Vector]) {
  @pen.begin_path()
  for point in points { @pen.line_to(point.x, point.y) }
}

pub fn Brush.fill(self, points: [Vector], color: Str) {
  @path(points)
  @pen.fill_style = color
  @pen.fill()
}

pub fn Brush.erase(self, points: [Vector]) {
  @pen.global_composite_operation = :destination_out
  @fill(points, "black")
  @pen.global_composite_operation = :source_over
}

// Fills a shape with a color that changes from the height of its first point to that of its last.
pub fn Brush.shade(self, points: [Vector], first: Str, last: Str) {
  blend = @pen.create_linear_gradient(0, points[0].y, 0, points[points.size - 1].y)
  blend.add_color_stop(0, first)
  blend.add_color_stop(1, last)
  @path(points)
  @pen.fill_style = blend
  @pen.fill()
}

pub fn Brush.line(self, points: [Vector], color: Str, width: F64) {
  @path(points)
  @stroke(color, width)
}

pub fn Brush.border(self, points: [Vector], color: Str, width: F64) {
  @path(points)
  @pen.close_path()
  @stroke(color, width)
}

pub fn Brush.dashes(self, points: [Vector], color: Str, width: F64) {
  @pen.set_line_dash([3.0 * @pixel, 5.0 * @pixel])
  @line(points, color, width)
  @pen.set_line_dash(List<F64>())
}

pub fn Brush.disc(self, center: Vector, radius: F64, color: Str) {
  @pen.begin_path()
  @pen.arc(center.x, center.y, radius, 0, tau)
  @pen.fill_style = color
  @pen.fill()
}

pub fn Brush.ring(self, center: Vector, radius: F64, color: Str, width: F64) {
  @pen.begin_path()
  @pen.arc(center.x, center.y, radius, 0, tau)
  @stroke(color, width)
}

fn Brush.stroke(self, color: Str, width: F64) {
  @pen.stroke_style = color
  @pen.line_width = width
  @pen.stroke()
}

// The size is in pixels.
pub fn Brush.write(self, text: Str, center: Vector, color: Str, size: F64 = 14.0) {
  @pen.save()
  @pen.translate(center.x, center.y)
  @pen.scale(@pixel, -@pixel)
  @pen.font = font_of(size)
  @pen.text_align = :center
  @pen.text_baseline = :middle
  @pen.fill_style = color
  @pen.fill_text(text, 0, 0)
  @pen.restore()
}

// How many meters wide `write` would make this text.
pub fn Brush.width_of(self, text: Str, size: F64) -> F64 {
  @pen.font = font_of(size)
  @pen.measure_text(text).width * @pixel
}

fn font_of(size: F64) -> Text {
  "italic {size}px 'Iowan Old Style', Palatino, Georgia, 'Liberation Serif', serif"
}

// Draws with the origin moved to a point, and the axes turned by an angle.
pub fn Brush.placed(self, origin: Vector, angle: F64, draw: fn()) {
  @pen.save()
  @pen.translate(origin.x, origin.y)
  @pen.rotate(angle)
  draw()
  @pen.restore()
}

pub fn Brush.faded(self, opacity: F64, draw: fn()) {
  @pen.save()
  @pen.global_alpha = @pen.global_alpha * opacity.clamp(0.0, 1.0)
  draw()
  @pen.restore()
}

// The light comes from the upper left. A shadow is as soft as it's far from what casts it.
pub fn Brush.shadowed(self, distance: F64, draw: fn()) {
  reach = distance / @pixel * window.device_pixel_ratio
  @pen.save()
  @pen.shadow_color = "rgb(48 40 28 / 0.3)"
  @pen.shadow_blur = reach * 1.4
  @pen.shadow_offset_x = reach
  @pen.shadow_offset_y = reach * 0.5
  draw()
  @pen.restore()
}
