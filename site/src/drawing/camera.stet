// Fits the model into a canvas of any size.
import ../rules/vector { Vector }

// What has to be in view, in meters. A phone leaves out the ends of the baseboard.
const full_middle = Vector(53.0, 24.0)
const narrow_middle = Vector(57.0, 24.0)
const full_width = 144.0
const narrow_width = 130.0
const full_height = 68.0
const narrow_pixels = 700.0

// The size is in CSS pixels.
pub data Camera { width: F64, height: F64 }

fn Camera.is_narrow(self) -> Bool { @width < narrow_pixels }

fn Camera.middle(self) -> Vector {
  if @is_narrow() { narrow_middle } else { full_middle }
}

pub fn Camera.pixels_a_meter(self) -> F64 {
  across = if @is_narrow() { narrow_width } else { full_width }
  max(min(@width / across, @height / full_height), 0.1)
}

// Most of any spare height goes above the model, where the caption hangs.
fn Camera.middle_pixel(self) -> Vector {
  spare = @height - full_height * @pixels_a_meter()
  Vector(@width / 2.0, @height / 2.0 + spare / 4.0)
}

pub fn Camera.to_pixels(self, point: Vector) -> Vector {
  @middle_pixel() + flipped(point - @middle()) * @pixels_a_meter()
}

pub fn Camera.to_meters(self, pixel: Vector) -> Vector {
  @middle() + flipped(pixel - @middle_pixel()) / @pixels_a_meter()
}

fn flipped(offset: Vector) -> Vector { Vector(offset.x, -offset.y) }

// The model is drawn in oblique projection, so the section at depth 0 keeps its true shape.
pub fn behind(point: Vector, depth: F64) -> Vector { point + Vector(0.4, 0.3) * depth }

test "the model sits low in a tall canvas, and y points up" {
  camera = Camera { width: 1440.0, height: 1000.0 }
  expect camera.to_pixels(Vector(54.0, 26.0)) == Vector(730.0, 560.0)
  expect camera.to_meters(Vector(730.0, 560.0)) == Vector(54.0, 26.0)
}

// A sledge on the roof reaches back to -2 m, and the terrace's far corner is drawn at 118 m. The
// highest pin is at 54 m. Each of those has 2 m to spare here.
test "all from the start to the end of the terrace is in view, at any size" (
  wider: u8,
  taller: u8,
) {
  camera = Camera { width: 100.0 + 10.0 * F64(wider), height: 100.0 + 10.0 * F64(taller) }
  for corner in [Vector(-4.0, -2.0), Vector(120.0, 56.0)] {
    pixel = camera.to_pixels(corner)
    expect 0.0 < pixel.x < camera.width and 0.0 < pixel.y < camera.height
    expect camera.to_meters(pixel).distance_to(corner) < 1e-9
  }
}
