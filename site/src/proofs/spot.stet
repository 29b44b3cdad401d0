// Plane geometry, for the proofs about touching. A spot whose scale is zero stands for a direction.
part of spot

pub proof fn is_square(n: Int) { claim n * n >= 0 }

pub proof fn cancels(a: Int, b: Int, factor: Int) {
  require factor > 0 and a * factor <= b * factor
  claim a <= b
}

pub spec fn are_whole(corners: [Spot]) -> Bool {
  every corner in corners { corner.scale == 1 }
}

// What's between two spots of a shape is in the shape, at any scale.
pub proof fn mix_is_among(
  corners: [Spot],
  a: Spot,
  of_a: Int,
  b: Spot,
  of_b: Int,
  spot: Spot,
  factor: Int,
) {
  require a.is_among(corners) and b.is_among(corners) and of_a >= 0 and of_b >= 0
  require spot.scale > 0 and factor > 0 and mix(spot, factor, spot, 0) == mix(a, of_a, b, of_b)
  claim spot.is_among(corners)

  prove every line: Line {
    if line.faces(corners) { line.side(spot) >= 0 }
  } by {
    side_of_mix(line, spot, factor, spot, 0)
    side_of_mix(line, a, of_a, b, of_b)
  }
}

proof fn side_of_mix(line: Line, a: Spot, of_a: Int, b: Spot, of_b: Int) {
  claim line.side(mix(a, of_a, b, of_b)) == of_a * line.side(a) + of_b * line.side(b)
}

proof fn between_is_among(corners: [Spot], a: Spot, b: Spot, spot: Spot) {
  require a.is_among(corners) and b.is_among(corners) and spot.is_between(a, b)
  claim spot.is_among(corners)
}

pub proof fn outline_is_among(corners: [Spot], spot: Spot) {
  require are_whole(corners) and spot.is_on(corners)
  claim spot.is_among(corners)

  prove every i, from in corners {
    if spot.is_between(from, after(corners, i)) { spot.is_among(corners) }
  } by {
    between_is_among(corners, from, after(corners, i), spot)
  }
}

// In any direction, a shape has a corner that's at least as far out as any of its spots.
pub proof fn a_corner_is_as_far(corners: [Spot], spot: Spot, line: Line) {
  require are_whole(corners) and spot.is_among(corners) and line.side(spot) >= 0
  claim any corner in corners { line.side(corner) >= 0 }

  behind = Line { per_x: -line.per_x, per_y: -line.per_y, offset: -line.offset - 1 }
  prove behind.side(spot) < 0
  prove not behind.faces(corners)
}

// Going around from a corner that's behind a line to one that isn't, some edge crosses it.
proof fn an_edge_crosses(corners: [Spot], line: Line, behind: Int, ahead: Int) {
  require 0 <= behind < corners.size and line.side(corners[behind]) < 0
  require 0 <= ahead < corners.size and line.side(corners[ahead]) >= 0
  claim any i, from in corners { line.side(from) < 0 and line.side(after(corners, i)) >= 0 }
  decreases if behind < ahead { ahead - behind } else { ahead + corners.size - behind }

  if line.side(after(corners, behind)) < 0 {
    an_edge_crosses(corners, line, if behind + 1 == corners.size { 0 } else { behind + 1 }, ahead)
  }
}

// The ray that leaves `start` in the direction `way` meets the segment from `a` to `b`.
spec fn meets(start: Spot, way: Spot, a: Spot, b: Spot) -> Bool {
  opaque

  any exit: Spot { exit.is_between(a, b) and exit.is_between(start, way) }
}

proof fn meets_crossing_edge(start: Spot, way: Spot, a: Spot, b: Spot) {
  require start.scale > 0
    and way.scale == 0
    and a.scale == 1
    and b.scale == 1
    and turn(a, b, start) >= 0
  require turn(a, start, way) <= 0 <= turn(b, start, way)
    and turn(a, start, way) < turn(b, start, way)
  claim meets(start, way, a, b)

  // These weights come from Cramer's rule.
  on_edge = Weights { first: turn(b, start, way), second: -turn(a, start, way) }
  on_ray = Weights { first: -turn(a, b, way), second: turn(a, b, start) }
  exit = mix(a, on_edge.first, b, on_edge.second)
  prove exit.is_mix(a, b, on_edge) and exit.is_mix(start, way, on_ray)
}

// The line through `start` that's square to `way`, and faces that way.
spec fn square_to(start: Spot, way: Spot) -> Line {
  Line {
    per_x: way.x * start.scale,
    per_y: way.y * start.scale,
    offset: -(way.x * start.x + way.y * start.y),
  }
}

proof fn meets_corner_ahead(start: Spot, way: Spot, a: Spot, b: Spot) {
  require start.scale > 0 and way.scale == 0 and (way.x != 0 or way.y != 0) and a.scale == 1
  require turn(a, start, way) == 0 and square_to(start, way).side(a) >= 0
  claim meets(start, way, a, b)

  on_ray = Weights { first: way.x * way.x + way.y * way.y, second: square_to(start, way).side(a) }
  on_edge = Weights { first: on_ray.first * start.scale, second: 0 }
  exit = mix(start, on_ray.first, way, on_ray.second)
  prove exit.is_mix(a, b, on_edge) and exit.is_mix(start, way, on_ray)
}

pub spec fn has_way_out(corners: [Spot], start: Spot, way: Spot) -> Bool {
  any exit: Spot { exit.is_on(corners) and exit.is_between(start, way) }
}

// A ray from inside a convex shape meets its outline.
pub proof fn finds_way_out(corners: [Spot], start: Spot, way: Spot) {
  require are_whole(corners) and are_convex(corners) and start.is_among(corners)
  require way.scale == 0 and (way.x != 0 or way.y != 0)
  claim has_way_out(corners, start, way)

  // The ray runs along this line.
  line = Line {
    per_x: -start.scale * way.y,
    per_y: start.scale * way.x,
    offset: start.x * way.y - start.y * way.x,
  }

  flipped = Line { per_x: -line.per_x, per_y: -line.per_y, offset: -line.offset }
  a_corner_is_as_far(corners, start, line)
  a_corner_is_as_far(corners, start, flipped)
  prove every i, from in corners { turn(from, after(corners, i), start) >= 0 } by {
    to = after(corners, i)
    edge = Line {
      per_x: from.y - to.y,
      per_y: to.x - from.x,
      offset: from.x * to.y - from.y * to.x,
    }

    prove edge.faces(corners)
  }

  prove every i, from in corners {
    if line.side(from) <= 0 <= line.side(after(corners, i))
        and line.side(from) < line.side(after(corners, i)) {
      meets(start, way, from, after(corners, i))
    }
  } by {
    meets_crossing_edge(start, way, from, after(corners, i))
  }

  if corners.find_where(corner => line.side(corner) < 0) is some(behind)
      and corners.find_where(corner => line.side(corner) >= 0) is some(ahead) {
    an_edge_crosses(corners, line, behind, ahead)
  } else if corners.find_where(corner => line.side(corner) <= 0) is some(behind)
      and corners.find_where(corner => line.side(corner) > 0) is some(ahead) {
    an_edge_crosses(corners, Line { ..line, offset: line.offset - 1 }, behind, ahead)
  } else {
    // The shape is flat, and lies along the line.
    a_corner_is_as_far(corners, start, square_to(start, way))
    if corners.find_where(corner => square_to(start, way).side(corner) >= 0) is some(i) {
      meets_corner_ahead(start, way, corners[i], after(corners, i))
    }
  }

  prove any i, from in corners { meets(start, way, from, after(corners, i)) }
}

// A spot that's on the way to the target is at least as near to it.
proof fn comes_nearer(start: Spot, of_start: Int, target: Spot, of_target: Int, reach: Int) {
  require start.scale > 0 and target.scale > 0 and of_start >= 0 and of_target >= 0 and reach >= 0
  require are_within(start, target, reach)
  claim are_within(mix(start, of_start, target, of_target), target, reach)

  (x, y) = (
    target.x * start.scale - start.x * target.scale,
    target.y * start.scale - start.y * target.scale,
  )
  limit = reach * start.scale * target.scale
  extra = reach * of_target * target.scale * target.scale
  spot = mix(start, of_start, target, of_target)
  scales_up(
    x,
    y,
    limit,
    of_start,
    extra,
    target.x * spot.scale - spot.x * target.scale,
    target.y * spot.scale - spot.y * target.scale,
    reach * spot.scale * target.scale,
  )
}

proof fn scales_up(
  x: Int,
  y: Int,
  limit: Int,
  factor: Int,
  extra: Int,
  new_x: Int,
  new_y: Int,
  new_limit: Int,
) {
  require x * x + y * y <= limit * limit and limit >= 0 and factor >= 0 and extra >= 0
  require new_x == factor * x and new_y == factor * y and new_limit == factor * limit + extra
  claim new_x * new_x + new_y * new_y <= new_limit * new_limit
}

// On the way from inside a convex shape to a target that's outside it, you cross its outline.
pub proof fn outline_is_as_near(corners: [Spot], start: Spot, target: Spot, reach: Int) {
  require are_whole(corners) and are_convex(corners) and start.is_among(corners)
  require target.scale > 0 and reach >= 0 and are_within(start, target, reach)
  claim target.is_among(corners) or is_outline_near(corners, target, reach)

  way = mix(target, start.scale, start, -target.scale)
  if way.x == 0 and way.y == 0 {
    mix_is_among(corners, start, target.scale, start, 0, target, start.scale)
  } else {
    finds_way_out(corners, start, way)
    prove every exit: Spot {
      every weights: Weights {
        if exit.is_on(corners) and exit.is_mix(start, way, weights) {
          target.is_among(corners) or are_within(exit, target, reach)
        }
      }
    } by {
      exit_is_as_near(corners, start, target, reach, exit, weights)
    }
  }
}

proof fn exit_is_as_near(
  corners: [Spot],
  start: Spot,
  target: Spot,
  reach: Int,
  exit: Spot,
  weights: Weights,
) {
  require are_whole(corners) and start.is_among(corners) and exit.is_on(corners)
  require target.scale > 0 and reach >= 0 and are_within(start, target, reach)
  require exit.is_mix(start, mix(target, start.scale, start, -target.scale), weights)
  claim target.is_among(corners) or are_within(exit, target, reach)

  (of_start, of_target) =
    (weights.first - weights.second * target.scale, weights.second * start.scale)

  // The way out is on the line from the start through the target.
  prove exit == mix(start, of_start, target, of_target)
  if of_start >= 0 {
    comes_nearer(start, of_start, target, of_target, reach)
  } else {
    // The target comes before the way out.
    outline_is_among(corners, exit)
    mix_is_among(corners, exit, 1, start, -of_start, target, of_target)
  }
}
