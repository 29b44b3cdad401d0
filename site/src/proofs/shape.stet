// The harm that `are_apart` is there to prevent is a point that's inside two shapes at once.
part of shape

// Every point of a convex shape is a weighted average of three of its corners.
pub data Blend { a: Point, b: Point, c: Point, of_a: Size, of_b: Size, of_c: Size }

spec fn is_blend_of(blend: Blend, shape: Shape, total: Int) -> Bool {
  blend.of_a + blend.of_b + blend.of_c == total
    and shape.corners.has(blend.a)
    and shape.corners.has(blend.b)
    and shape.corners.has(blend.c)
}

// These three leave out the division by the total weight.
spec fn blend_x(blend: Blend) -> Int {
  blend.of_a * blend.a.x + blend.of_b * blend.b.x + blend.of_c * blend.c.x
}

spec fn blend_y(blend: Blend) -> Int {
  blend.of_a * blend.a.y + blend.of_b * blend.b.y + blend.of_c * blend.c.y
}

spec fn blend_depth(direction: Point, blend: Blend) -> Int {
  claim result == direction.x * blend_x(blend) + direction.y * blend_y(blend)

  blend.of_a * depth(direction, blend.a)
    + blend.of_b * depth(direction, blend.b)
    + blend.of_c * depth(direction, blend.c)
}

pub proof fn share_no_point(one: Shape, other: Shape, p: Blend, q: Blend, total: Int) {
  require are_apart(one, other) and total > 0
  require is_blend_of(p, one, total) and is_blend_of(q, other, total)
  claim blend_x(p) != blend_x(q) or blend_y(p) != blend_y(q)

  prove every direction: Point {
    if comes_before(direction, one, other) { blend_depth(direction, p) < blend_depth(direction, q) }
  } by {
    keeps_order(direction, one, other, p, q, total)
  }

  prove every direction: Point {
    if comes_before(direction, other, one) { blend_depth(direction, q) < blend_depth(direction, p) }
  } by {
    keeps_order(direction, other, one, q, p, total)
  }
}

proof fn keeps_order(direction: Point, near: Shape, far: Shape, p: Blend, q: Blend, total: Int) {
  require comes_before(direction, near, far) and total > 0
  require is_blend_of(p, near, total) and is_blend_of(q, far, total)
  claim blend_depth(direction, p) < blend_depth(direction, q)

  limit = max(depth(direction, p.a), max(depth(direction, p.b), depth(direction, p.c)))

  // An average is no deeper than its deepest corner, and all of `far` is deeper than that.
  prove blend_depth(direction, p) <= total * limit
  prove blend_depth(direction, q) >= total * (limit + 1)
}

// What's true of each corner in a direction is true of every point of the shape.
pub proof fn holds_before(direction: Point, near: Shape, far: Shape, point: Point) {
  require comes_before(direction, near, far)
  claim if near.holds(point.spot()) {
    every corner in far.corners { depth(direction, point) < depth(direction, corner) }
  }

  claim if far.holds(point.spot()) {
    every corner in near.corners { depth(direction, corner) < depth(direction, point) }
  }

  prove every corner in far.corners {
    if near.holds(point.spot()) { depth(direction, point) < depth(direction, corner) }
  } by {
    prove Line {
      per_x: -direction.x,
      per_y: -direction.y,
      offset: depth(direction, corner) - 1,
    }.faces(near.spots())
  }

  prove every corner in near.corners {
    if far.holds(point.spot()) { depth(direction, corner) < depth(direction, point) }
  } by {
    prove Line {
      per_x: direction.x,
      per_y: direction.y,
      offset: -depth(direction, corner) - 1,
    }.faces(far.spots())
  }
}

// Shapes that are apart have no spot in common, even between the grains.
pub proof fn share_no_spot(one: Shape, other: Shape, spot: Spot) {
  require are_apart(one, other)
  claim not (one.holds(spot) and other.holds(spot))

  prove every direction: Point {
    if comes_before(direction, one, other) { not (one.holds(spot) and other.holds(spot)) }
  } by {
    is_not_in_both(direction, one, other, spot)
  }

  prove every direction: Point {
    if comes_before(direction, other, one) { not (one.holds(spot) and other.holds(spot)) }
  } by {
    is_not_in_both(direction, other, one, spot)
  }
}

proof fn is_not_in_both(direction: Point, near: Shape, far: Shape, spot: Spot) {
  require comes_before(direction, near, far)
  claim not (near.holds(spot) and far.holds(spot))

  if not near.holds(spot) { return }
  level = direction.x * spot.x + direction.y * spot.y
  ahead = Line { per_x: direction.x * spot.scale, per_y: direction.y * spot.scale, offset: -level }
  a_corner_is_as_far(near.spots(), spot, ahead)
  if near.spots().find_where(corner => ahead.side(corner) >= 0) is some(i) {
    beyond = Line {
      per_x: direction.x,
      per_y: direction.y,
      offset: -depth(direction, near.corners[i]) - 1,
    }

    prove beyond.faces(far.spots())
  }
}
