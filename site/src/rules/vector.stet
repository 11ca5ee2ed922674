// A point or a direction in a plane.
pub data Vector { x: F64 = 0.0, y: F64 = 0.0 }
pub Vector is vector

pub fn xy(x: F64, y: F64) -> Vector { Vector { x, y } }

pub fn Vector.length(self) -> F64 { (@x * @x + @y * @y).sqrt() }

pub fn Vector.dot(self, other: Vector) -> F64 { @x * other.x + @y * other.y }

// The same direction at another length. Zero has no direction, and stays zero.
pub fn Vector.resized(self, length: F64) -> Vector {
  if @length() < 1e-9 { Vector {} } else { self * (length / @length()) }
}

// With y pointing down, a positive angle turns clockwise.
pub fn Vector.turned(self, angle: F64) -> Vector {
  (sin, cos) = (angle.sin(), angle.cos())
  xy(@x * cos - @y * sin, @x * sin + @y * cos)
}

pub fn Vector.perpendicular(self) -> Vector { xy(@y, -@x) }
