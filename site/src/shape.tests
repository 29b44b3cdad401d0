fn shape(corners: [(Int, Int)]) -> Shape { Shape(corners.map(((x, y)) => Point.cm(x, y))) }

fn square(x: Int, y: Int, side: Int) -> Shape {
  shape([(x, y), (x + side, y), (x + side, y + side), (x, y + side)])
}

test "squares are clear of each other unless they share a point" (x: i8, y: i8) {
  shares_a_point = -20 <= x <= 50 and -20 <= y <= 50
  expect square(0, 0, 50).is_clear_of(square(x, y, 20)) == not shares_a_point
}

test "bars that cross aren't clear, though neither has a corner in the other" {
  across = shape([(0, 40), (100, 40), (100, 50), (0, 50)])
  down = shape([(40, 0), (50, 0), (50, 100), (40, 100)])
  expect not across.is_clear_of(down)
}

test "a slanted wall is clear of a square inside its box, until it cuts a corner" {
  wall = shape([(0, 100), (100, 0)])
  expect wall.is_clear_of(square(0, 0, 49)) and square(0, 0, 49).is_clear_of(wall)
  expect not wall.is_clear_of(square(0, 0, 51)) and not square(0, 0, 51).is_clear_of(wall)
}

test "shapes touch across a gap of 4 cm, but not of 5" {
  gap = each(1, 4, 5, 30)
  spike = shape([(50 + gap, 25), (120, 10), (120, 40)])
  expect spike.touches(square(0, 0, 50)) == (gap <= 4)
  expect square(0, 0, 50).touches(spike) == (gap <= 4)
}

test "corners that are 3 cm apart each way are too far to touch" {
  expect not square(0, 0, 50).touches(square(53, 53, 50))
  expect square(0, 0, 50).touches(square(52, 53, 50))
}

// On so small a grid, corners often fall on each other's edges.
type Coordinate = Int where 0 <= it <= 6
type Place = (Coordinate, Coordinate)

fn bend(a: Place, b: Place, c: Place) -> Int {
  (b.0 - a.0) * (c.1 - a.1) - (b.1 - a.1) * (c.0 - a.0)
}

fn is_in_triangle(triangle: [Place], place: Place) -> Bool {
  bends = List.filled_by(3, i => bend(triangle[i], triangle[(i + 1) % 3], place))
  bends.all(it => it >= 0) or bends.all(it => it <= 0)
}

fn lines_cross(a: Place, b: Place, c: Place, d: Place) -> Bool {
  bend(a, b, c) * bend(a, b, d) < 0 and bend(c, d, a) * bend(c, d, b) < 0
}

// The proof only says that shapes which are called clear are apart. This is the other half.
test "slanted shapes are clear of each other unless they share a point" (
  one: [Place; 3],
  other: [Place; 3],
) {
  if bend(one[0], one[1], one[2]) == 0 or bend(other[0], other[1], other[2]) == 0 { return }
  share_a_point = one.any(place => is_in_triangle(other, place))
    or other.any(place => is_in_triangle(one, place))
    or 9.any_below(
      n => lines_cross(one[n / 3], one[(n / 3 + 1) % 3], other[n % 3], other[(n + 1) % 3])
    )
  (a, b) = (one.map(((x, y)) => Point.cm(x, y)), other.map(((x, y)) => Point.cm(x, y)))
  expect Shape(a).is_clear_of(Shape(b)) == not share_a_point
}
