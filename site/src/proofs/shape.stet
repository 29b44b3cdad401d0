// The harm that `are_apart` is there to prevent is a point that's inside two shapes at once.
part of shape

// What's true of each corner in a direction is true of every point of the shape.
pub proof fn holds_before(direction: Point, near: Shape, far: Shape, point: Point) {
  require comes_before(direction, near, far)
  claim if near.holds(point.spot()) {
    every corner in far.corners { depth(direction, point) < depth(direction, corner) }
  }

  claim if far.holds(point.spot()) {
    every corner in near.corners { depth(direction, corner) < depth(direction, point) }
  }

  prove every corner in far.corners {
    if near.holds(point.spot()) { depth(direction, point) < depth(direction, corner) }
  } by {
    prove Line {
      per_x: -direction.x,
      per_y: -direction.y,
      offset: depth(direction, corner) - 1,
    }.faces(near.spots())
  }

  prove every corner in near.corners {
    if far.holds(point.spot()) { depth(direction, corner) < depth(direction, point) }
  } by {
    prove Line {
      per_x: direction.x,
      per_y: direction.y,
      offset: -depth(direction, corner) - 1,
    }.faces(far.spots())
  }
}

// Shapes that are apart have no spot in common, even between the grains.
pub proof fn share_no_spot(one: Shape, other: Shape, spot: Spot) {
  require are_apart(one, other)
  claim not (one.holds(spot) and other.holds(spot))

  prove every direction: Point {
    if comes_before(direction, one, other) { not (one.holds(spot) and other.holds(spot)) }
  } by {
    is_not_in_both(direction, one, other, spot)
  }

  prove every direction: Point {
    if comes_before(direction, other, one) { not (one.holds(spot) and other.holds(spot)) }
  } by {
    is_not_in_both(direction, other, one, spot)
  }
}

proof fn is_not_in_both(direction: Point, near: Shape, far: Shape, spot: Spot) {
  require comes_before(direction, near, far)
  claim not (near.holds(spot) and far.holds(spot))

  if not near.holds(spot) { return }
  level = direction.x * spot.x + direction.y * spot.y
  ahead = Line { per_x: direction.x * spot.scale, per_y: direction.y * spot.scale, offset: -level }
  a_corner_is_as_far(near.spots(), spot, ahead)
  if near.spots().find_where(corner => ahead.side(corner) >= 0) is some(i) {
    beyond = Line {
      per_x: direction.x,
      per_y: direction.y,
      offset: -depth(direction, near.corners[i]) - 1,
    }

    prove beyond.faces(far.spots())
  }
}
