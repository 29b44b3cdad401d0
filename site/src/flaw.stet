// What makes a plan sound, and the sentence for each way that it can fail to be.
import ./cave { Cave, is_inside, surrounds }
import ./plan { Plan, Turn, mirror_image_is_played_alike }
import ./point { Point }
import ./shape { Shape, are_apart }

part proofs/flaw

pub table Flaw    | sentence: Str {
  wall_corners    | "The wall must have 3 to 40 corners."
  alcoves         | "The wall must have 1 to 6 alcoves."
  boulders        | "A cave can have at most 6 boulders."
  boulder_corners | "A boulder must have 3 to 8 corners."
  patches         | "A cave can have at most 6 patches."
  richness        | "Richness must be from 0 to 250."
  radius          | "A patch's radius must be from 40 to 400."
  patch_outside   | "A patch's middle must lie within 1,440 by 900."
  rock_outside    | "Every outline, niches included, must lie within 1,440 by 900."
  wall_crosses    | "The wall can't cross or touch itself."
  boulder_crosses | "A boulder's outline can't cross or touch itself."
  boulder_in_wall | "A boulder must be inside the wall, without touching it."
  boulders_meet   | "Boulders can't touch or overlap each other."
  lamp_in_wall    | "The lamp must be inside the wall, without touching it."
  lamp_in_boulder | "The lamp and a boulder can't touch or overlap."
  ring_in_wall    | "The sling's ring must be inside the wall, without touching it."
  ring_in_boulder | "The sling's ring and a boulder can't touch or overlap."
  lamp_meets_ring | "The lamp and the sling's ring can't touch or overlap."
  alcove_in_rock  | "Every alcove's middle must be in water."
}

pub spec fn is_sound(plan: Plan) -> Bool {
  opaque

  has_sound_numbers(plan) and has_sound_shape(Cave.as_played(plan))
}

spec fn has_sound_numbers(plan: Plan) -> Bool {
  3 <= plan.wall.size <= 40
    and 1 <= plan.wall.count(turn => turn is :alcove(_, _)) <= 6
    and plan.boulders.size <= 6
    and (every corners in plan.boulders { 3 <= corners.size <= 8 })
    and plan.patches.size <= 6
    and 0 <= plan.richness <= 250
    and every patch in plan.patches {
      0 <= patch.richness <= 250
        and 40 <= patch.radius <= 400
        and 0 <= patch.x <= 1440
        and 0 <= patch.y <= 900
    }
}

spec fn has_sound_shape(cave: Cave) -> Bool {
  (every outline in cave.outlines { fits(outline) and is_simple(outline) })
    and are_placed_apart(cave.outlines[0], cave.outlines[1..])
    and stands_free(cave.outlines[0], cave.outlines[1..], cave.lamp)
    and stands_free(cave.outlines[0], cave.outlines[1..], cave.ring)
    and are_apart(cave.lamp, cave.ring)
    and every middle in cave.alcoves { cave.has_water_at(middle) }
}

spec fn fits(outline: [Point]) -> Bool {
  every corner in outline { 0 <= corner.x <= 1440 * 256 and 0 <= corner.y <= 900 * 256 }
}

// Faces that aren't neighbors are apart, and a triangle isn't flat.
spec fn is_simple(outline: [Point]) -> Bool {
  if outline is [a, b, c] {
    return (b.x - a.x) * (c.y - a.y) != (b.y - a.y) * (c.x - a.x)
  }

  every j in 0..outline.size {
    every i in 0..j - 1 {
      (i == 0 and j == outline.size - 1) or are_apart(face(outline, i), face(outline, j))
    }
  }
}

spec fn are_clear(one: [Point], other: [Point]) -> Bool {
  every i in 0..other.size { misses(one, face(other, i)) }
}

spec fn misses(outline: [Point], shape: Shape) -> Bool {
  every i in 0..outline.size { are_apart(face(outline, i), shape) }
}

// Each boulder is inside the wall and outside the others, and touches none of them.
spec fn are_placed_apart(wall: [Point], boulders: [List<Point>]) -> Bool {
  every i, one in boulders {
    are_clear(wall, one) and is_inside(wall, one[0]) and every j, other in boulders {
      i == j or (are_clear(one, other) and not is_inside(one, other[0]))
    }
  }
}

spec fn stands_free(wall: [Point], boulders: [List<Point>], shape: Shape) -> Bool {
  misses(wall, shape) and is_inside(wall, shape.corners[0]) and every boulder in boulders {
    misses(boulder, shape) and not is_inside(boulder, shape.corners[0])
  }
}

// The first rule that the plan breaks, if it breaks any.
pub fn flaw_in(plan: Plan) -> Flaw? {
  claim if result is none { is_sound(plan) }

  if flaw_in_numbers(plan) is some(flaw) { return flaw }
  flaw_in_cave(Cave.as_played(plan))
}

// A plan can hold any numbers, and only one that passes this is safe to make a Cave of.
fn flaw_in_numbers(plan: Plan) -> Flaw? {
  claim if result is none { has_sound_numbers(plan) }

  if not (3 <= plan.wall.size <= 40) { return :wall_corners }
  if not (1 <= plan.wall.count(turn => turn is :alcove(_, _)) <= 6) { return :alcoves }
  if plan.boulders.size > 6 { return :boulders }
  if not plan.boulders.all(corners => 3 <= corners.size <= 8) { return :boulder_corners }
  if plan.patches.size > 6 { return :patches }
  if plan.richness > 250 or plan.patches.any(patch => patch.richness > 250) { return :richness }
  if not plan.patches.all(patch => 40 <= patch.radius <= 400) { return :radius }
  if not plan.patches.all(patch => is_in_bounds((patch.x, patch.y))) { return :patch_outside }
  if not plan.wall.all(turn => is_in_bounds(turn.place())) { return :rock_outside }
  if not plan.boulders.all(corners => corners.all(is_in_bounds)) { return :rock_outside }
  if not is_in_bounds(plan.lamp) { return :lamp_in_wall }
  if not is_in_bounds(plan.sling) { return :ring_in_wall }
  none
}

pub fn is_in_bounds(cm: (Int, Int)) -> Bool { 0 <= cm.0 <= plan.width and 0 <= cm.1 <= plan.height }

fn flaw_in_cave(cave: Cave) -> Flaw? {
  claim if result is none { has_sound_shape(cave) }

  far = Point.cm(plan.width, plan.height)
  if not cave.outlines.all(
    outline => outline.all(at => 0 <= at.x <= far.x and 0 <= at.y <= far.y)
  ) {
    return :rock_outside
  }

  (wall, boulders) = (cave.outlines[0], cave.outlines[1..])
  if meets_itself(wall) { return :wall_crosses }
  if boulders.any(boulder => meets_itself(boulder)) { return :boulder_crosses }
  if not boulders.all(boulder => side_of_outline(wall, boulder) == :inside) {
    return :boulder_in_wall
  }

  for i, one in boulders {
    for j, other in boulders {
      if i != j and side_of_outline(one, other) != :outside { return :boulders_meet }
    }
  }

  prove are_placed_apart(wall, boulders)
  if side_of(wall, cave.lamp) != :inside { return :lamp_in_wall }
  if boulders.any(boulder => side_of(boulder, cave.lamp) != :outside) { return :lamp_in_boulder }
  if side_of(wall, cave.ring) != :inside { return :ring_in_wall }
  if boulders.any(boulder => side_of(boulder, cave.ring) != :outside) { return :ring_in_boulder }
  if not cave.lamp.is_clear_of(cave.ring) { return :lamp_meets_ring }
  if not cave.alcoves.all(middle => is_off_the_rock(cave, middle)) { return :alcove_in_rock }
  none
}

// A face may meet only its two neighbors. One that doubles back along its neighbor meets a third,
// unless there are just three.
fn meets_itself(outline: [Point]) -> Bool {
  claim result or is_simple(outline)

  if outline is [a, b, c] { return b.minus(a).turned().dot(c.minus(a)) == 0 }
  sides = faces(outline)
  for j in 0..sides.size {
    for i in 0..j - 1 {
      if j - i < sides.size - 1 and not sides[i].is_clear_of(sides[j]) { return true }
    }
  }

  false
}

// Where something lies with respect to an outline.
type Side = inside | outside | touching

// What doesn't touch an outline is all on one side of it, so one corner tells which.
fn side_of(outline: [Point], shape: Shape) -> Side {
  claim if result != :touching {
    misses(outline, shape) and (result == :inside) == is_inside(outline, shape.corners[0])
  }

  if not faces(outline).all(it => it.is_clear_of(shape)) { return :touching }
  if surrounds(outline, shape.corners[0]) { :inside } else { :outside }
}

// A boulder needn't be convex, so it's tried a face at a time.
fn side_of_outline(outline: [Point], boulder: [Point]) -> Side {
  claim if result != :touching {
    are_clear(outline, boulder) and (result == :inside) == is_inside(outline, boulder[0])
  }

  if faces(boulder).any(it => side_of(outline, it) == :touching) { return :touching }
  if surrounds(outline, boulder[0]) { :inside } else { :outside }
}

// A point that's right on a face counts as rock.
fn is_off_the_rock(cave: Cave, point: Point) -> Bool {
  cave.is_water(point) and not cave.rock_faces.any(it => it.edge(0).is_near(point, 0))
}

fn faces(outline: [Point]) -> List<Shape> { List.filled_by(outline.size, i => face(outline, i)) }

fn face(outline: [Point], index: Int) -> Shape {
  claim result.corners == [outline[index], outline[(index + 1) % outline.size]]

  Shape([outline[index], outline[(index + 1) % outline.size]])
}
