import math { pi }

// A position or a direction in the picture, with y pointing down.
pub data Vector { x: F64, y: F64 }
pub Vector is vector

pub fn Vector.new(x: F64, y: F64) -> Vector { Vector { x, y } }

pub fn Vector.length(self) -> F64 { (@x * @x + @y * @y).sqrt() }
pub fn Vector.distance_to(self, other: Vector) -> F64 { (other - self).length() }
pub fn Vector.degrees(self) -> F64 { @y.atan2(@x) * 180.0 / pi }

// The point that's this share of the way to `other`.
pub fn Vector.toward(self, other: Vector, share: F64) -> Vector { self + (other - self) * share }

// The same direction at a length of 1. Zero has no direction, and stays zero.
pub fn Vector.unit(self) -> Vector {
  if @length() == 0.0 { self } else { self / @length() }
}

// The direction at a right angle to this one, at a length of 1.
pub fn Vector.across(self) -> Vector { Vector(-@y, @x).unit() }
