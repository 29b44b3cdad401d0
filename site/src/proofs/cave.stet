// Why a shape that has one point in the water, and meets no rock face, is all in the water.
//
// Take the strip that runs leftward from the line between two of its points, `p` and `q`. A face
// that's crossed from just one of them has just one end in that strip. An outline leaves the strip
// as often as it enters, so there's an even number of such faces.
part of cave

pub proof fn is_all_water(cave: Cave, shape: Shape, p: Point, q: Point) {
  require every face in cave.rock_faces { are_apart(shape, face) }
  require shape.holds(p.spot()) and shape.holds(q.spot()) and cave.has_water_at(p)
  claim cave.has_water_at(q)

  prove every i, side in all_sides(cave.outlines) { is_balanced(side, p, q) } by {
    is_balanced_if_apart(shape, cave.rock_faces[i], side, p, q)
  }

  outlines_agree(cave.outlines, p, q)
}

spec fn is_in_strip(corner: Point, p: Point, q: Point) -> Bool {
  path = Segment { from: p, to: q }
  (p.y < corner.y <= q.y and bearing(path, corner) > 0)
    or (q.y < corner.y <= p.y and bearing(path, corner) < 0)
}

spec fn is_balanced(side: Segment, p: Point, q: Point) -> Bool {
  opaque

  (is_crossed(side, p) == is_crossed(side, q))
    == (is_in_strip(side.from, p, q) == is_in_strip(side.to, p, q))
}

proof fn is_balanced_if_apart(shape: Shape, face: Shape, side: Segment, p: Point, q: Point) {
  require are_apart(shape, face) and face.corners == [side.from, side.to]
  require shape.holds(p.spot()) and shape.holds(q.spot())
  claim is_balanced(side, p, q)

  prove every direction: Point {
    if comes_before(direction, shape, face) { is_balanced(side, p, q) }
  } by {
    holds_before(direction, shape, face, p)
    holds_before(direction, shape, face, q)
    is_balanced_if_before(direction, side, p, q)
  }

  prove every direction: Point {
    if comes_before(direction, face, shape) { is_balanced(side, p, q) }
  } by {
    holds_before(direction, face, shape, p)
    holds_before(direction, face, shape, q)
    is_balanced_if_before(Point { x: -direction.x, y: -direction.y }, side, p, q)
  }
}

spec fn is_short_of(direction: Point, point: Point, side: Segment) -> Bool {
  depth(direction, point) < depth(direction, side.from)
    and depth(direction, point) < depth(direction, side.to)
}

// Wherever the two lines are level with each other, the direction says which is on the left.
proof fn is_balanced_if_before(direction: Point, side: Segment, p: Point, q: Point) {
  require is_short_of(direction, p, side) and is_short_of(direction, q, side)
  claim is_balanced(side, p, q)

  back = Point { x: -direction.x, y: -direction.y }
  says_which_is_left(direction, side, p)
  says_which_is_left(direction, side, q)
  says_which_is_left(back, Segment { from: p, to: q }, side.from)
  says_which_is_left(back, Segment { from: p, to: q }, side.to)
}

proof fn says_which_is_left(direction: Point, side: Segment, point: Point) {
  require is_short_of(direction, point, side)

  spec (from, to, turning) = (side.from.y, side.to.y, bearing(side, point))
  claim if from <= point.y <= to and from < to {
    (turning < 0) == (direction.x < 0) and (turning > 0) == (direction.x > 0) and direction.x != 0
  }

  claim if to <= point.y <= from and to < from {
    (turning > 0) == (direction.x < 0) and (turning < 0) == (direction.x > 0) and direction.x != 0
  }

  (to_start, to_end) = (
    depth(direction, side.from) - depth(direction, point),
    depth(direction, side.to) - depth(direction, point),
  )
  prove direction.x * turning == (to - point.y) * to_start + (point.y - from) * to_end
}

spec fn crossings(faces: [Segment], point: Point) -> Int {
  faces.count(side => is_crossed(side, point))
}

proof fn outlines_agree(outlines: [List<Point>], p: Point, q: Point) {
  require every side in all_sides(outlines) { is_balanced(side, p, q) }
  claim (crossings(all_sides(outlines), p) + crossings(all_sides(outlines), q)) % 2 == 0

  if outlines.last() is some(last) {
    rest = outlines[..outlines.size - 1]
    prove all_sides(outlines) == all_sides(rest) + sides(last)
    outlines_agree(rest, p, q)
    if last.size > 0 { path_agrees(sides(last), p, q) }
  }
}

proof fn path_agrees(path: [Segment], p: Point, q: Point) {
  require path.size > 0 and every i in 1..path.size { path[i - 1].to == path[i].from }
  require every side in path { is_balanced(side, p, q) }
  claim ((crossings(path, p) + crossings(path, q)) % 2 == 0)
    == (is_in_strip(path[0].from, p, q) == is_in_strip(path[path.size - 1].to, p, q))

  if path.size > 1 { path_agrees(path[..path.size - 1], p, q) }
}
