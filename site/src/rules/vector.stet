// A position or a velocity in the plane, with y pointing down the screen.
pub data Vector { x: F64 = 0.0, y: F64 = 0.0 }
pub Vector is vector

pub fn Vector.dot(self, other: Vector) -> F64 { @x * other.x + @y * other.y }
pub fn Vector.length(self) -> F64 { @dot(self).sqrt() }

// The point on the line from `start` to `end` that's nearest to this one.
pub fn Vector.nearest_between(self, start: Vector, end: Vector) -> Vector {
  line = end - start
  start + line * ((self - start).dot(line) / line.dot(line)).clamp(0.0, 1.0)
}
