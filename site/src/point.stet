// Places in the cave. They're whole numbers, so that no rounding can let two solids overlap.

// A grain is the smallest distance that there is.
pub const grains_per_cm = 256

// A place or an offset, in grains, with y pointing down.
pub data Point { x: Int, y: Int }

pub fn Point.cm(x: Int, y: Int) -> Point { Point { x: x * grains_per_cm, y: y * grains_per_cm } }

pub fn Point.plus(self, other: Point) -> Point { Point { x: @x + other.x, y: @y + other.y } }
pub fn Point.minus(self, other: Point) -> Point { Point { x: @x - other.x, y: @y - other.y } }
pub fn Point.times(self, factor: Int) -> Point { Point { x: @x * factor, y: @y * factor } }
pub fn Point.dot(self, other: Point) -> Int { @x * other.x + @y * other.y }

// The same offset after a quarter turn, which is clockwise on the screen.
pub fn Point.turned(self) -> Point { Point { x: -@y, y: @x } }

// A straight line between two places, which may be the same one.
pub data Segment { from: Point, to: Point }

// Whether some part of the segment is within `reach` grains of the point.
pub fn Segment.is_near(self, point: Point, reach: Int) -> Bool {
  along = @to.minus(@from)
  offset = point.minus(@from)
  progress = offset.dot(along)
  if progress <= 0 { return is_within(offset, reach) }
  if progress >= along.dot(along) { return is_within(point.minus(@to), reach) }
  offset.dot(along.turned()).abs() <= reach * along.dot(along).isqrt()
}

fn is_within(offset: Point, reach: Int) -> Bool { offset.dot(offset) <= reach * reach }
