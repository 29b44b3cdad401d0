// Why a segment's nearest spot to a point is one of its ends, or else square on from the point.
part of point

// The three cases of `Segment.is_near`, for a segment from the origin to (ax, ay) and the point (x,
// y).
spec fn is_near_by_cases(ax: Int, ay: Int, x: Int, y: Int, reach: Int) -> Bool {
  (progress, aside, length_squared) = (x * ax + y * ay, y * ax - x * ay, ax * ax + ay * ay)
  if progress <= 0 { return x * x + y * y <= reach * reach }
  if progress >= length_squared {
    return (x - ax) * (x - ax) + (y - ay) * (y - ay) <= reach * reach
  }

  aside * aside <= length_squared * reach * reach
}

// The spot that's `part` of the way along, out of `whole`, is within reach.
spec fn is_near_at(ax: Int, ay: Int, x: Int, y: Int, reach: Int, share: Int, whole: Int) -> Bool {
  (dx, dy) = (x * whole - ax * share, y * whole - ay * share)
  dx * dx + dy * dy <= reach * reach * whole * whole
}

proof fn no_spot_is_nearer(ax: Int, ay: Int, x: Int, y: Int, reach: Int, share: Int, whole: Int) {
  require 0 <= share <= whole and whole > 0 and is_near_at(ax, ay, x, y, reach, share, whole)
  claim is_near_by_cases(ax, ay, x, y, reach)

  (progress, aside, length_squared) = (x * ax + y * ay, y * ax - x * ay, ax * ax + ay * ay)
  if progress <= 0 {
    // The point is behind the start.
    start_is_nearest(ax, ay, x, y, reach, share, whole)
  } else if progress >= length_squared {
    start_is_nearest(-ax, -ay, x - ax, y - ay, reach, whole - share, whole)
  } else {
    foot_is_nearest(ax, ay, x, y, reach, share, whole)
  }
}

proof fn start_is_nearest(ax: Int, ay: Int, x: Int, y: Int, reach: Int, share: Int, whole: Int) {
  require 0 <= share and whole > 0 and is_near_at(ax, ay, x, y, reach, share, whole)
  require x * ax + y * ay <= 0
  claim x * x + y * y <= reach * reach
}

proof fn foot_is_nearest(ax: Int, ay: Int, x: Int, y: Int, reach: Int, share: Int, whole: Int) {
  require whole > 0 and is_near_at(ax, ay, x, y, reach, share, whole)

  spec (aside, length_squared) = (y * ax - x * ay, ax * ax + ay * ay)
  claim aside * aside <= length_squared * reach * reach

  (dx, dy) = (x * whole - ax * share, y * whole - ay * share)
  mul_monotonic(dx * dx + dy * dy, reach * reach * whole * whole, length_squared)
  is_square(dx * ax + dy * ay)
}

proof fn foot_is_near(ax: Int, ay: Int, x: Int, y: Int, reach: Int) {
  require (y * ax - x * ay) * (y * ax - x * ay) <= (ax * ax + ay * ay) * reach * reach
  claim is_near_at(ax, ay, x, y, reach, x * ax + y * ay, ax * ax + ay * ay)
}

proof fn cases_are_right(a: Point, b: Point, point: Point, reach: Int) {
  spec (ax, ay, x, y) = (b.x - a.x, b.y - a.y, point.x - a.x, point.y - a.y)
  claim is_near_by_cases(ax, ay, x, y, reach)
    == passes_near(a.spot(), b.spot(), point.spot(), reach)

  prove every spot: Spot {
    every weights: Weights {
      if spot.is_mix(a.spot(), b.spot(), weights) and are_within(spot, point.spot(), reach) {
        is_near_by_cases(ax, ay, x, y, reach)
      }
    }
  } by {
    no_spot_is_nearer(ax, ay, x, y, reach, weights.second, weights.first + weights.second)
  }

  (progress, length_squared) = (x * ax + y * ay, ax * ax + ay * ay)
  if is_near_by_cases(ax, ay, x, y, reach) {
    if progress <= 0 {
      is_near_there(a, b, point, reach, 0, 1)
    } else if progress >= length_squared {
      is_near_there(a, b, point, reach, 1, 1)
    } else {
      foot_is_near(ax, ay, x, y, reach)
      is_near_there(a, b, point, reach, progress, length_squared)
    }
  }
}

proof fn is_near_there(a: Point, b: Point, point: Point, reach: Int, share: Int, whole: Int) {
  require 0 <= share <= whole and whole > 0
  require is_near_at(b.x - a.x, b.y - a.y, point.x - a.x, point.y - a.y, reach, share, whole)
  claim passes_near(a.spot(), b.spot(), point.spot(), reach)

  spot = mix(a.spot(), whole - share, b.spot(), share)
  prove spot.is_mix(a.spot(), b.spot(), Weights { first: whole - share, second: share })
}

proof fn squares_keep_order(a: Int, b: Int) {
  require a >= 0 and b >= 0
  claim (a <= b) == (a * a <= b * b)
}
