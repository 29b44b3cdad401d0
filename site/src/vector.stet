import ./point { Point, grains_per_cm }

// A place or a velocity in centimeters, for what needn't be exact: flight and drawing.
pub data Vector { x: F64 = 0.0, y: F64 = 0.0 }
pub Vector is vector

pub fn Vector.at(point: Point) -> Vector {
  Vector { x: F64(point.x), y: F64(point.y) } / F64(grains_per_cm)
}

// One centimeter at an angle, which is in radians and runs clockwise on the screen.
pub fn Vector.toward(angle: F64) -> Vector { Vector { x: angle.cos(), y: angle.sin() } }

pub fn Vector.to_point(self) -> Point { Point { x: to_grains(@x), y: to_grains(@y) } }

fn to_grains(cm: F64) -> Int {
  (cm * F64(grains_per_cm)).round().to_int() else panic("every place in a cave is finite")
}

pub fn Vector.dot(self, other: Vector) -> F64 { @x * other.x + @y * other.y }
pub fn Vector.length(self) -> F64 { @dot(self).sqrt() }
pub fn Vector.angle(self) -> F64 { @y.atan2(@x) }
pub fn Vector.turned(self) -> Vector { Vector { x: -@y, y: @x } }

// The same direction at a length of one. A vector of zero has no direction, and stays zero.
pub fn Vector.unit(self) -> Vector {
  if @length() == 0.0 { self } else { self / @length() }
}

// The place that's a fraction of the way from here to `other`.
pub fn Vector.mix(self, other: Vector, fraction: F64) -> Vector { self + (other - self) * fraction }
