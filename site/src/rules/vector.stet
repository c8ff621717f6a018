// A point or a movement in the plane, with y pointing down.
pub data Vector { x: F64 = 0.0, y: F64 = 0.0 }
pub Vector is vector

// The vector of length one that points this many radians clockwise from the right.
pub fn Vector.toward(angle: F64) -> Vector { Vector { x: angle.cos(), y: angle.sin() } }

pub fn Vector.dot(self, other: Vector) -> F64 { @x * other.x + @y * other.y }
pub fn Vector.cross(self, other: Vector) -> F64 { @x * other.y - @y * other.x }
pub fn Vector.length(self) -> F64 { @dot(self).sqrt() }
pub fn Vector.angle(self) -> F64 { @y.atan2(@x) }

// Turns the vector by the angle at which `heading`, which has length one, points.
pub fn Vector.turned(self, heading: Vector) -> Vector {
  Vector { x: @x * heading.x - @y * heading.y, y: @x * heading.y + @y * heading.x }
}

// The same direction at length one. A vector of zero has no direction, and stays zero.
pub fn Vector.unit(self) -> Vector {
  length = @length()
  if length == 0.0 { self } else { self / length }
}

pub fn Vector.limited_to(self, length: F64) -> Vector {
  if @length() <= length { self } else { @unit() * length }
}
