// Convex shapes, and the two questions that the rules ask of them: are they apart, and do they
// touch?
import ./point { Distance, Point, Segment, grains_per_cm }
import ./spot {
  Line, Spot, Weights, a_corner_is_as_far, after, are_convex, are_whole, are_within,
  is_outline_near, mix, mix_is_among, outline_is_among, outline_is_as_near, passes_near, is_square,
  cancels, turn,
}

part proofs/shape
part proofs/touching

// A beam grows in small steps, so it stops a little short of whatever is in its way. This is wider
// than any such gap.
pub const touching_gap = 4 * grains_per_cm

// A shape is its corners, in order, and everything between them. `low` and `high` are opposite
// corners of a box around it.
pub type Shape { pub readonly corners: List<Point>, low: Point, high: Point }
  claim @corners.size > 0
  claim every corner in @corners { is_in_box(corner, @low, @high) }

spec fn is_in_box(point: Point, low: Point, high: Point) -> Bool {
  low.x <= point.x <= high.x and low.y <= point.y <= high.y
}

pub fn Shape.new(take corners: List<Point>) -> Shape {
  require corners.size > 0
  claim result.corners == corners

  var low = corners[0], high = corners[0]
  for corner in corners {
    low = Point { x: min(low.x, corner.x), y: min(low.y, corner.y) }
    high = Point { x: max(high.x, corner.x), y: max(high.y, corner.y) }
  }

  Shape { corners, low, high }
}

pub spec fn Shape.spots(self) -> [Spot] { @corners.map(corner => corner.spot()) }
pub spec fn Shape.holds(self, spot: Spot) -> Bool { spot.is_among(@spots()) }
pub spec fn Shape.is_convex(self) -> Bool { are_convex(@spots()) }

pub spec fn Shape.covers(self, other: Shape) -> Bool {
  every spot: Spot {
    if other.holds(spot) { @holds(spot) }
  }
}

pub fn Shape.edge(self, index: Int) -> Segment {
  Segment { from: @corners[index], to: @corners[(index + 1) % @corners.size] }
}

pub fn Shape.edges(self) -> List<Segment> { List.filled_by(@corners.size, index => @edge(index)) }

pub spec fn depth(direction: Point, point: Point) -> Int {
  direction.x * point.x + direction.y * point.y
}

// Going in this direction, you pass all of `near` before you come to any of `far`.
pub spec fn comes_before(direction: Point, near: Shape, far: Shape) -> Bool {
  every a in near.corners {
    every b in far.corners { depth(direction, a) < depth(direction, b) }
  }
}

// Two shapes are apart if a straight line can be drawn between them.
pub spec fn are_apart(a: Shape, b: Shape) -> Bool {
  any direction: Point {
    comes_before(direction, a, b) or comes_before(direction, b, a)
  }
}

pub fn Shape.is_clear_of(self, other: Shape) -> Bool {
  claim if result { are_apart(self, other) }

  if boxes_are_clear(self, other, 0) { return true }
  has_dividing_edge(self, other) or has_dividing_edge(other, self)
}

// Most pairs are far from each other, and this settles those quickly.
fn boxes_are_clear(a: Shape, b: Shape, gap: Size) -> Bool {
  claim if result { are_apart(a, b) }

  // The line between the boxes is upright or level.
  spec (right, down) = (Point { x: 1, y: 0 }, Point { x: 0, y: 1 })
  prove if a.high.x < b.low.x { comes_before(right, a, b) }
  prove if a.high.y < b.low.y { comes_before(down, a, b) }

  a.high.x + gap < b.low.x
    or b.high.x + gap < a.low.x
    or a.high.y + gap < b.low.y
    or b.high.y + gap < a.low.y
}

fn has_dividing_edge(a: Shape, b: Shape) -> Bool {
  claim if result { are_apart(a, b) }

  for index in 0..a.corners.size {
    edge = a.edge(index)
    across = edge.to.minus(edge.from).turned()
    (a_least, a_most) = a.extent(across)
    (b_least, b_most) = b.extent(across)
    if a_most < b_least or b_most < a_least { return true }
  }

  false
}

// How far the shape's nearest and furthest corners are along a direction.
fn Shape.extent(self, direction: Point) -> (Int, Int) {
  claim every corner in @corners { result.0 <= depth(direction, corner) <= result.1 }

  var least = direction.dot(@corners[0]), most = least
  for corner in @corners {
    along = direction.dot(corner)
    least = min(least, along)
    most = max(most, along)
  }

  (least, most)
}

// Whether the shape's outline comes within `reach` grains of the point.
pub fn Shape.is_near(self, point: Point, reach: Distance) -> Bool {
  claim result == is_outline_near(@spots(), point.spot(), reach)

  proof is_near_by_edges(self, point, reach)
  @corners.size.any_below(index => @edge(index).is_near(point, reach))
}

// Some spot on the outline of one is within 4 cm of some spot on the outline of the other.
pub spec fn are_touching(one: Shape, other: Shape) -> Bool {
  opaque

  any a: Spot {
    any b: Spot {
      a.is_on(one.spots()) and b.is_on(other.spots()) and are_within(a, b, 4 * grains_per_cm)
    }
  }
}

pub proof fn touching_goes_both_ways(one: Shape, other: Shape) {
  claim are_touching(one, other) == are_touching(other, one)
}

// Solids never overlap, so where two come closest, one of them has a corner.
pub fn Shape.touches(self, other: Shape) -> Bool {
  claim if are_apart(self, other) { result == are_touching(self, other) }

  proof touch_at_a_corner(self, other)
  proof boxes_are_as_near(self, other)
  if boxes_are_clear(self, other, touching_gap) { return false }
  @corners.any(corner => other.is_near(corner, touching_gap))
    or other.corners.any(corner => @is_near(corner, touching_gap))
}
