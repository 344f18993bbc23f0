import ./geometry { Point, max_coordinate, point }

// A position or a velocity, for the arithmetic that doesn't have to be exact.
pub data Vector { x: F64 = 0.0, y: F64 = 0.0 }
pub Vector is vector

pub fn Vector.at(spot: Point) -> Vector { Vector { x: F64(spot.x), y: F64(spot.y) } }

pub fn Vector.between(from: Point, to: Point) -> Vector { Vector.at(to) - Vector.at(from) }

// Bearings are as on a compass, so 0 is up and 90 is to the right.
pub fn Vector.toward(bearing: F64) -> Vector {
  Vector { x: bearing.to_radians().sin(), y: -bearing.to_radians().cos() }
}

pub fn Vector.bearing(self) -> F64 { @x.atan2(-@y).to_degrees() }

pub fn Vector.dot(self, other: Vector) -> F64 { @x * other.x + @y * other.y }

pub fn Vector.length(self) -> F64 { @dot(self).sqrt() }

// A vector of zero has no direction, and stays zero.
pub fn Vector.unit(self) -> Vector {
  if @length() == 0.0 { self } else { self / @length() }
}

pub fn Vector.turned_right(self) -> Vector { Vector { x: -@y, y: @x } }

pub fn Vector.rounded(self) -> Point {
  point(
    @x.round().to_int_clamped(-max_coordinate, max_coordinate),
    @y.round().to_int_clamped(-max_coordinate, max_coordinate),
  )
}
