// A position or a velocity in the plane, with y pointing up.
pub data Vector { x: F64 = 0.0, y: F64 = 0.0 }
pub Vector is vector

// The vector that's `length` long, and `angle` radians counterclockwise from the x axis.
pub fn polar(length: F64, angle: F64) -> Vector {
  Vector { x: length * angle.cos_full_range(), y: length * angle.sin_full_range() }
}

pub fn Vector.dot(self, other: Vector) -> F64 { @x * other.x + @y * other.y }

// This is positive if `other` points to the left of this one.
pub fn Vector.cross(self, other: Vector) -> F64 { @x * other.y - @y * other.x }

pub fn Vector.length(self) -> F64 { @dot(self).sqrt() }
pub fn Vector.angle(self) -> F64 { @y.atan2(@x) }
pub fn Vector.distance_to(self, other: Vector) -> F64 { (other - self).length() }

// The point that's `share` of the way from here to `other`.
pub fn Vector.toward(self, other: Vector, share: F64) -> Vector { self + (other - self) * share }

expect Vector { x: 1.0, y: 1.0 }.distance_to(Vector { x: 4.0, y: 5.0 }) == 5.0
expect Vector { x: 2.0 }.cross(Vector { y: 3.0 }) == 6.0
expect Vector { x: 2.0 }.toward(Vector { x: 6.0, y: 8.0 }, 0.25) == Vector { x: 3.0, y: 2.0 }
expect polar(2.0, 0.5).angle().is_near(0.5, 1e-12)
