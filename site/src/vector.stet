import math { pi }

// A point or a direction in the plane, with y pointing down.
pub data Vector { x: F64 = 0.0, y: F64 = 0.0 }
pub Vector is vector

pub fn Vector.new(x: F64, y: F64) -> Vector { Vector { x, y } }

pub fn Vector.dot(self, other: Vector) -> F64 { @x * other.x + @y * other.y }

// This is positive if `other` points clockwise of this, as seen on the screen.
pub fn Vector.cross(self, other: Vector) -> F64 { @x * other.y - @y * other.x }

pub fn Vector.length(self) -> F64 { @dot(self).sqrt() }
pub fn Vector.distance_to(self, other: Vector) -> F64 { (other - self).length() }
pub fn Vector.degrees(self) -> F64 { @y.atan2(@x) * 180.0 / pi }

// This subtracts, since negating a zero would have it drawn as "-0.0".
pub fn Vector.mirrored(self) -> Vector { Vector(0.0 - @x, @y) }

pub fn Vector.limited_to(self, longest: F64) -> Vector {
  if @dot(self) <= longest * longest { self } else { self * (longest / @length()) }
}
