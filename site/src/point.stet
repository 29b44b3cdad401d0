// Places in the cave. They're whole numbers, so that no rounding can let two solids overlap.
import ./spot { Spot, Weights, are_within, cancels, is_square, mix, passes_near }

part proofs/point

// A grain is the smallest distance that there is.
pub const grains_per_cm = 256

// 650 m is far more than any cave, and little enough that measuring a distance can't overflow.
const farthest = 65_000 * grains_per_cm

pub type Grains = Int where -farthest <= it <= farthest
pub type Distance = Int where 0 <= it <= farthest

// A place or an offset, in grains, with y pointing down.
pub data Point { x: Grains, y: Grains }

pub spec fn Point.spot(self) -> Spot { Spot { x: @x, y: @y, scale: 1 } }

pub fn Point.cm(x: Int, y: Int) -> Point { Point { x: x * grains_per_cm, y: y * grains_per_cm } }

pub fn Point.plus(self, other: Point) -> Point { Point { x: @x + other.x, y: @y + other.y } }
pub fn Point.minus(self, other: Point) -> Point { Point { x: @x - other.x, y: @y - other.y } }
pub fn Point.times(self, factor: Int) -> Point { Point { x: @x * factor, y: @y * factor } }
pub fn Point.dot(self, other: Point) -> Int { @x * other.x + @y * other.y }

// The same offset after a quarter turn, which is clockwise on the screen.
pub fn Point.turned(self) -> Point { Point { x: -@y, y: @x } }

// A straight line between two places, which may be the same one.
pub data Segment { from: Point, to: Point }

// Whether some part of the segment is within `reach` grains of the point.
pub fn Segment.is_near(self, point: Point, reach: Distance) -> Bool {
  claim never panics
  claim result == passes_near(@from.spot(), @to.spot(), point.spot(), reach)

  proof cases_are_right(@from, @to, point, reach)
  (along_x, along_y) = (Int(@to.x) - @from.x, Int(@to.y) - @from.y)
  (x, y) = (Int(point.x) - @from.x, Int(point.y) - @from.y)
  progress = x * along_x + y * along_y
  length_squared = along_x * along_x + along_y * along_y
  if progress <= 0 { return @from.is_near(point, reach) }
  if progress >= length_squared { return @to.is_near(point, reach) }
  is_at_most_root((y * along_x - x * along_y).abs(), length_squared, reach)
}

// Whether `amount` is at most `factor` times the square root of `square`.
fn is_at_most_root(amount: Size, square: Size, factor: Distance) -> Bool {
  claim never panics
  claim result == (amount * amount <= square * factor * factor)

  // An i128 is slow in a browser, so it only settles what the rounded root can't.
  root = square.isqrt()
  proof squares_keep_order(amount, root * factor)
  if amount <= root * factor { return true }
  if amount > (root + 1) * factor { return false }
  i128(amount) * amount <= i128(square) * factor * factor
}

fn Point.is_near(self, other: Point, reach: Distance) -> Bool {
  (x, y) = (Int(other.x) - @x, Int(other.y) - @y)
  x * x + y * y <= Int(reach) * reach
}
