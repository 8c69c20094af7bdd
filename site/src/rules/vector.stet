// A position or a velocity in the model's section. Lengths are meters at full size, and y is up.
pub data Vector { x: F64 = 0.0, y: F64 = 0.0 }
pub Vector is vector

pub fn Vector.new(x: F64, y: F64) -> Vector { Vector { x, y } }

// The unit vector at this angle, in radians counterclockwise from the right.
pub fn Vector.at_angle(angle: F64) -> Vector { Vector(angle.cos(), angle.sin()) }

pub fn Vector.dot(self, other: Vector) -> F64 { @x * other.x + @y * other.y }
pub fn Vector.length(self) -> F64 { @dot(self).sqrt() }
pub fn Vector.angle(self) -> F64 { @y.atan2(@x) }
pub fn Vector.distance_to(self, other: Vector) -> F64 { (other - self).length() }
pub fn Vector.turned_left(self) -> Vector { Vector(-@y, @x) }

// A vector of zero has no direction, and stays zero.
pub fn Vector.unit(self) -> Vector {
  if @length() == 0.0 { self } else { self / @length() }
}

pub fn Vector.distance_to_segment(self, from: Vector, to: Vector) -> F64 {
  direction = (to - from).unit()
  along = (self - from).dot(direction).clamp(0.0, from.distance_to(to))
  @distance_to(from + direction * along)
}
