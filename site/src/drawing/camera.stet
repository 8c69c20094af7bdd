// Fits the model into a canvas of any size.
import ../rules/vector { Vector }

// What has to be in view, in meters. A phone leaves out the ends of the baseboard.
const middle = Vector(53.0, 24.0)
const full_width = 144.0
const narrow_width = 122.0
const full_height = 68.0
const narrow_pixels = 700.0

// The size is in CSS pixels.
pub data Camera { width: F64, height: F64 }

pub fn Camera.pixels_a_meter(self) -> F64 {
  across = if @width < narrow_pixels { narrow_width } else { full_width }
  max(min(@width / across, @height / full_height), 0.1)
}

pub fn Camera.to_pixels(self, point: Vector) -> Vector {
  offset = (point - middle) * @pixels_a_meter()
  Vector(@width / 2.0 + offset.x, @height / 2.0 - offset.y)
}

pub fn Camera.to_meters(self, pixel: Vector) -> Vector {
  middle + Vector(pixel.x - @width / 2.0, @height / 2.0 - pixel.y) / @pixels_a_meter()
}

// The model is drawn in oblique projection, so the section at depth 0 keeps its true shape.
pub fn behind(point: Vector, depth: F64) -> Vector { point + Vector(0.4, 0.3) * depth }

test "the middle of the model is in the middle of the canvas, and y points up" {
  camera = Camera { width: 1440.0, height: 1000.0 }
  expect camera.to_pixels(Vector(54.0, 26.0)) == Vector(730.0, 480.0)
  expect camera.to_meters(Vector(730.0, 480.0)) == Vector(54.0, 26.0)
}
