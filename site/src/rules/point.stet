// A point or an offset in millimeters, with x away from the wheel's axis and y up.
pub data Point { x: F64, y: F64 }

pub fn Point.new(x: F64, y: F64) -> Point { Point { x, y } }

pub fn Point.plus(self, other: Point) -> Point { Point(@x + other.x, @y + other.y) }

pub fn Point.minus(self, other: Point) -> Point { Point(@x - other.x, @y - other.y) }

pub fn Point.times(self, factor: F64) -> Point { Point(@x * factor, @y * factor) }

pub fn Point.mirrored(self) -> Point { Point(-@x, @y) }

pub fn Point.length(self) -> F64 { @x.hypot(@y) }

// The angle from the x axis, in degrees counterclockwise.
pub fn Point.bearing(self) -> F64 { @y.atan2(@x).to_degrees() }

// Turns counterclockwise around the origin.
pub fn Point.turned(self, degrees: F64) -> Point {
  (sin, cos) = (degrees.to_radians().sin(), degrees.to_radians().cos())
  Point(@x * cos - @y * sin, @x * sin + @y * cos)
}

pub fn Point.toward(self, other: Point, share: F64) -> Point {
  @plus(other.minus(self).times(share))
}
