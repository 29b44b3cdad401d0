// Why it's enough to measure from corners, and only between shapes whose boxes are near.
part of shape

proof fn is_near_by_edges(shape: Shape, point: Point, reach: Int) {
  spec corners = shape.spots()
  claim is_outline_near(corners, point.spot(), reach)
    == any i, from in corners { passes_near(from, after(corners, i), point.spot(), reach) }
  claim every i in 0..corners.size {
    after(corners, i) == shape.corners[(i + 1) % corners.size].spot()
  }
}

spec fn has_corner_near(one: Shape, other: Shape) -> Bool {
  any corner in one.corners { is_outline_near(other.spots(), corner.spot(), touching_gap) }
}

proof fn touch_at_a_corner(one: Shape, other: Shape) {
  claim if are_apart(one, other) {
    are_touching(one, other) == (has_corner_near(one, other) or has_corner_near(other, one))
  }

  touching_goes_both_ways(one, other)

  // A corner is a spot on its own outline.
  a_near_corner_touches(one, other)
  a_near_corner_touches(other, one)
  prove every direction: Point {
    if comes_before(direction, one, other) and are_touching(one, other) {
      has_corner_near(one, other) or has_corner_near(other, one)
    }
  } by {
    finds_near_corner(direction, one, other)
  }

  // The line between them may face the other way.
  prove every direction: Point {
    if comes_before(direction, other, one) and are_touching(other, one) {
      has_corner_near(one, other) or has_corner_near(other, one)
    }
  } by {
    finds_near_corner(direction, other, one)
  }
}

proof fn a_near_corner_touches(one: Shape, other: Shape) {
  claim if has_corner_near(other, one) { are_touching(one, other) }

  prove every i, corner in other.corners { corner.spot().is_on(other.spots()) } by {
    (from, to) = (other.spots()[i], after(other.spots(), i))
    prove from.is_mix(from, to, Weights { first: 1, second: 0 })
  }
}

proof fn finds_near_corner(direction: Point, near: Shape, far: Shape) {
  require comes_before(direction, near, far) and are_touching(near, far)
  claim has_corner_near(near, far) or has_corner_near(far, near)

  (ours, theirs) = (near.spots(), far.spots())
  prove every p: Spot {
    every q: Spot {
      every i in 0..ours.size {
        every j in 0..theirs.size {
          if p.is_between(ours[i], after(ours, i))
              and q.is_between(theirs[j], after(theirs, j))
              and are_within(p, q, touching_gap) {
            has_corner_near(near, far) or has_corner_near(far, near)
          }
        }
      }
    }
  } by {
    (a, b) = (near.corners[i], near.corners[if i + 1 == ours.size { 0 } else { i + 1 }])
    (c, d) = (far.corners[j], far.corners[if j + 1 == theirs.size { 0 } else { j + 1 }])
    prove a.spot() == ours[i]
      and b.spot() == after(ours, i)
      and c.spot() == theirs[j]
      and d.spot() == after(theirs, j)
    prove every of_p: Weights {
      every of_q: Weights {
        if p.is_mix(a.spot(), b.spot(), of_p) and q.is_mix(c.spot(), d.spot(), of_q) {
          have_an_end_near(a, b, c, d)
        }
      }
    } by {
      finds_near_end(direction, a, b, c, d, of_p, of_q)
    }

    prove have_an_end_near(a, b, c, d)
    is_near_by_edges(far, a, touching_gap)
    is_near_by_edges(far, b, touching_gap)
    is_near_by_edges(near, c, touching_gap)
    is_near_by_edges(near, d, touching_gap)
  }
}

spec fn passes(from: Point, to: Point, point: Point) -> Bool {
  passes_near(from.spot(), to.spot(), point.spot(), touching_gap)
}

spec fn have_an_end_near(a: Point, b: Point, c: Point, d: Point) -> Bool {
  passes(c, d, a) or passes(c, d, b) or passes(a, b, c) or passes(a, b, d)
}

spec fn origin() -> Spot { Spot { x: 0, y: 0, scale: 1 } }

spec fn offset(from: Point, to: Point) -> Spot {
  Spot { x: to.x - from.x, y: to.y - from.y, scale: 1 }
}

// The offsets from one edge to the other fill a parallelogram, which the origin is outside. So its
// outline comes as near the origin as any of it does, and that's where an edge is at one end.
proof fn finds_near_end(
  direction: Point,
  a: Point,
  b: Point,
  c: Point,
  d: Point,
  of_p: Weights,
  of_q: Weights,
) {
  spec p = mix(a.spot(), of_p.first, b.spot(), of_p.second)
  spec q = mix(c.spot(), of_q.first, d.spot(), of_q.second)

  require max(depth(direction, a), depth(direction, b))
    < min(depth(direction, c), depth(direction, d))
  require p.is_mix(a.spot(), b.spot(), of_p)
    and q.is_mix(c.spot(), d.spot(), of_q)
    and are_within(p, q, touching_gap)

  claim have_an_end_near(a, b, c, d)

  (ac, ad, bd, bc) = (offset(a, c), offset(a, d), offset(b, d), offset(b, c))
  corners = if turn(ac, ad, bd) >= 0 { [ac, ad, bd, bc] } else { [bc, bd, ad, ac] }
  is_parallelogram(corners)

  (from_a, from_b) = (mix(ac, of_q.first, ad, of_q.second), mix(bc, of_q.first, bd, of_q.second))
  between = mix(from_a, of_p.first, from_b, of_p.second)
  prove between == Spot {
    x: q.x * p.scale - p.x * q.scale,
    y: q.y * p.scale - p.y * q.scale,
    scale: p.scale * q.scale,
  }

  prove between.scale > 0 and are_within(between, origin(), touching_gap)
  mix_is_among(corners, ac, of_q.first, ad, of_q.second, from_a, 1)
  mix_is_among(corners, bc, of_q.first, bd, of_q.second, from_b, 1)
  mix_is_among(corners, from_a, of_p.first, from_b, of_p.second, between, 1)

  prove Line { per_x: direction.x, per_y: direction.y, offset: -1 }.faces(corners)
  prove not origin().is_among(corners)
  outline_is_as_near(corners, between, origin(), touching_gap)
  is_an_edge(ac, ad, a, c, d)
  is_an_edge(bc, bd, b, c, d)
  is_an_edge(ac, bc, c, a, b)
  is_an_edge(ad, bd, d, a, b)
}

proof fn is_parallelogram(c: [Spot]) {
  require c.size == 4 and are_whole(c) and turn(c[0], c[1], c[2]) >= 0
  require c[3] == Spot { x: c[0].x + c[2].x - c[1].x, y: c[0].y + c[2].y - c[1].y, scale: 1 }
  claim are_convex(c)

  prove turn(c[0], c[1], c[3]) >= 0 and turn(c[0], c[2], c[3]) >= 0 and turn(c[1], c[2], c[3]) >= 0
}

// Each side of the parallelogram is an edge as it's seen from a corner, perhaps backward.
proof fn is_an_edge(a: Spot, b: Spot, corner: Point, from: Point, to: Point) {
  require (a == offset(corner, from) and b == offset(corner, to))
    or (a == offset(from, corner) and b == offset(to, corner))
  claim if passes_near(a, b, origin(), touching_gap) or passes_near(b, a, origin(), touching_gap) {
    passes(from, to, corner)
  }

  prove every spot: Spot {
    every weights: Weights {
      if spot.is_mix(a, b, weights) and are_within(spot, origin(), touching_gap) {
        passes(from, to, corner)
      }
    }
  } by {
    passes_at(spot, corner, from, to, weights)
  }

  prove every spot: Spot {
    every weights: Weights {
      if spot.is_mix(b, a, weights) and are_within(spot, origin(), touching_gap) {
        passes(from, to, corner)
      }
    }
  } by {
    passes_at(spot, corner, from, to, Weights { first: weights.second, second: weights.first })
  }
}

proof fn passes_at(gap: Spot, corner: Point, from: Point, to: Point, weights: Weights) {
  require gap.is_mix(offset(corner, from), offset(corner, to), weights)
    or gap.is_mix(offset(from, corner), offset(to, corner), weights)
  require are_within(gap, origin(), touching_gap)
  claim passes(from, to, corner)

  spot = mix(from.spot(), weights.first, to.spot(), weights.second)
  (x, y) = (corner.x * spot.scale - spot.x, corner.y * spot.scale - spot.y)
  prove gap.scale == spot.scale and ((gap.x == x and gap.y == y) or (gap.x == -x and gap.y == -y))
  prove x * x + y * y == gap.x * gap.x + gap.y * gap.y
  prove spot.is_between(from.spot(), to.spot()) and are_within(spot, corner.spot(), touching_gap)
}

proof fn boxes_are_as_near(one: Shape, other: Shape) {
  claim if are_touching(one, other) { are_boxes_within(one, other, touching_gap) }

  prove every a: Spot {
    every b: Spot {
      if a.is_on(one.spots()) and b.is_on(other.spots()) and are_within(a, b, touching_gap) {
        are_boxes_within(one, other, touching_gap)
      }
    }
  } by {
    stays_in_box(one, a)
    stays_in_box(other, b)
    are_near_along(one.high.x, other.low.x, a.x, b.x, a.y, b.y, a.scale, b.scale)
    are_near_along(other.high.x, one.low.x, b.x, a.x, b.y, a.y, b.scale, a.scale)
    are_near_along(one.high.y, other.low.y, a.y, b.y, a.x, b.x, a.scale, b.scale)
    are_near_along(other.high.y, one.low.y, b.y, a.y, b.x, a.x, b.scale, a.scale)
  }
}

spec fn are_boxes_within(a: Shape, b: Shape, gap: Int) -> Bool {
  b.low.x <= a.high.x + gap
    and a.low.x <= b.high.x + gap
    and b.low.y <= a.high.y + gap
    and a.low.y <= b.high.y + gap
}

proof fn stays_in_box(shape: Shape, spot: Spot) {
  require spot.is_on(shape.spots())
  claim spot.scale > 0
  claim shape.low.x * spot.scale <= spot.x <= shape.high.x * spot.scale
  claim shape.low.y * spot.scale <= spot.y <= shape.high.y * spot.scale

  outline_is_among(shape.spots(), spot)
  prove Line { per_x: 1, per_y: 0, offset: -shape.low.x }.faces(shape.spots())
  prove Line { per_x: -1, per_y: 0, offset: shape.high.x }.faces(shape.spots())
  prove Line { per_x: 0, per_y: 1, offset: -shape.low.y }.faces(shape.spots())
  prove Line { per_x: 0, per_y: -1, offset: shape.high.y }.faces(shape.spots())
}

proof fn are_near_along(
  high: Int,
  low: Int,
  ax: Int,
  bx: Int,
  ay: Int,
  by_: Int,
  a_scale: Int,
  b_scale: Int,
) {
  spec (x, y, limit) =
    (bx * a_scale - ax * b_scale, by_ * a_scale - ay * b_scale, touching_gap * a_scale * b_scale)

  require a_scale > 0 and b_scale > 0 and ax <= high * a_scale and low * b_scale <= bx
  require x * x + y * y <= limit * limit

  claim low <= high + touching_gap

  is_square(y)
  prove x <= limit
  mul_monotonic(ax, high * a_scale, b_scale)
}

// A convex shape that grows goes on touching whatever it touched, as long as it stays out of it.
pub proof fn keeps_touching(was: Shape, now: Shape, other: Shape) {
  require now.is_convex() and now.covers(was) and are_touching(was, other)
  require every spot: Spot { not (now.holds(spot) and other.holds(spot)) }
  claim are_touching(now, other)

  prove every a: Spot {
    every b: Spot {
      if a.is_on(was.spots()) and b.is_on(other.spots()) and are_within(a, b, touching_gap) {
        are_touching(now, other)
      }
    }
  } by {
    outline_is_among(was.spots(), a)
    outline_is_among(other.spots(), b)
    outline_is_as_near(now.spots(), a, b, touching_gap)
  }
}

pub proof fn touches_itself(shape: Shape) {
  claim are_touching(shape, shape)

  (from, to) = (shape.spots()[0], after(shape.spots(), 0))
  prove from.is_mix(from, to, Weights { first: 1, second: 0 })
}
