// Exact places between the grains, for saying what "near" and "inside" mean. Only claims use them.
part proofs/spot

// The place at (x / scale, y / scale).
pub spec data Spot { x: Int, y: Int, scale: Int }

pub spec data Weights { first: Int, second: Int }

// The weighted average of two spots.
pub spec fn mix(a: Spot, of_a: Int, b: Spot, of_b: Int) -> Spot {
  Spot {
    x: of_a * a.x + of_b * b.x,
    y: of_a * a.y + of_b * b.y,
    scale: of_a * a.scale + of_b * b.scale,
  }
}

pub spec fn Spot.is_mix(self, a: Spot, b: Spot, weights: Weights) -> Bool {
  weights.first >= 0
    and weights.second >= 0
    and @scale > 0
    and self == mix(a, weights.first, b, weights.second)
}

// It's on the straight line from `a` to `b`, and not past either.
pub spec fn Spot.is_between(self, a: Spot, b: Spot) -> Bool {
  any weights: Weights { @is_mix(a, b, weights) }
}

// This is Pythagoras's rule, with both sides multiplied by the two scales.
pub spec fn are_within(a: Spot, b: Spot, reach: Int) -> Bool {
  (x, y) = (b.x * a.scale - a.x * b.scale, b.y * a.scale - a.y * b.scale)
  limit = reach * a.scale * b.scale
  x * x + y * y <= limit * limit
}

// Some spot between `a` and `b` is within reach of `target`.
pub spec fn passes_near(a: Spot, b: Spot, target: Spot, reach: Int) -> Bool {
  any spot: Spot { spot.is_between(a, b) and are_within(spot, target, reach) }
}

// It's positive if going from `a` by `b` to `c` turns clockwise, and zero if they're in line. For
// whole grains, it's twice the area of their triangle.
pub spec fn turn(a: Spot, b: Spot, c: Spot) -> Int {
  a.scale * (b.x * c.y - b.y * c.x)
    + b.scale * (c.x * a.y - c.y * a.x)
    + c.scale * (a.x * b.y - a.y * b.x)
}

pub spec fn after(corners: [Spot], index: Int) -> Spot {
  require 0 <= index < corners.size

  corners[if index + 1 == corners.size { 0 } else { index + 1 }]
}

// No corner is outside any edge.
pub spec fn are_convex(corners: [Spot]) -> Bool {
  every i, from in corners {
    every corner in corners { turn(from, after(corners, i), corner) >= 0 }
  }
}

// A straight line, with a front and a back.
pub spec data Line { per_x: Int, per_y: Int, offset: Int }

// It's positive in front of the line, and zero on it.
pub spec fn Line.side(self, spot: Spot) -> Int {
  @per_x * spot.x + @per_y * spot.y + @offset * spot.scale
}

pub spec fn Line.faces(self, corners: [Spot]) -> Bool {
  every corner in corners { @side(corner) >= 0 }
}

// It's inside the corners or on their outline: no line can be drawn between it and them.
pub spec fn Spot.is_among(self, corners: [Spot]) -> Bool {
  @scale > 0 and every line: Line {
    if line.faces(corners) { line.side(self) >= 0 }
  }
}

pub spec fn Spot.is_on(self, corners: [Spot]) -> Bool {
  any i, from in corners { @is_between(from, after(corners, i)) }
}

pub spec fn is_outline_near(corners: [Spot], target: Spot, reach: Int) -> Bool {
  any spot: Spot { spot.is_on(corners) and are_within(spot, target, reach) }
}
