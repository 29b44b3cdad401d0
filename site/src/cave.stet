// All of a cave that never changes: its rock, its lamp, its alcoves and the sling.
import math { tau }
import ./mineral { Mineral, Pocket }
import ./plan { Patch, Plan, Turn }
import ./point { Point, Segment, grains_per_cm }
import ./shape { Shape, are_apart, comes_before, depth, holds_before }
import ./vector { Vector }

part proofs/cave

pub const lamp_radius = 34.0
pub const sling_radius = 30.0
pub const pocket_spacing = 40

// A beam touches an alcove by coming this close to its middle.
pub const alcove_radius = 46 * grains_per_cm

const niche_radius = 60.0

pub type Cave {
  // The first outline has the water inside it, and the rest are boulders.
  pub readonly outlines: List<List<Point>>,
  // Each straight piece of each outline, as a shape with two corners.
  pub readonly rock_faces: List<Shape>,
  pub readonly lamp_center: Point,
  pub readonly lamp: Shape,
  pub readonly sling: Point,
  // Beams stop at the ring around the sling, so that it's never buried. Seeds pass through.
  pub readonly ring: Shape,
  pub readonly alcoves: List<Point>,
}
  // The faces go all the way around each outline, and leave no gap.
  claim @rock_faces.size == all_sides(@outlines).size
  claim every i, side in all_sides(@outlines) { @rock_faces[i].corners == [side.from, side.to] }

spec fn all_sides(outlines: [List<Point>]) -> [Segment] {
  outlines.flat_map(outline => sides(outline))
}

spec fn sides(outline: [Point]) -> [Segment] {
  range_list(0, outline.size)
    .map(i => Segment { from: outline[i], to: outline[(i + 1) % outline.size] })
}

// This is the cave that the rules work in. For a mirror image, it's the original's.
pub fn Cave.as_played(plan: Plan) -> Cave { Cave.as_shown(plan.as_played()) }

// This is the cave as it looks, with everything at the place that the plan gives.
pub fn Cave.as_shown(plan: Plan) -> Cave {
  outlines = [carve(plan.wall)] + plan.boulders.map(corners => corners.map(point_at))
  Cave {
    rock_faces: faces(outlines),
    outlines,
    lamp_center: point_at(plan.lamp),
    lamp: polygon(point_at(plan.lamp), lamp_radius, 6),
    sling: point_at(plan.sling),
    ring: polygon(point_at(plan.sling), sling_radius, 12),
    alcoves: plan.wall.filter(turn => turn is :alcove(_, _)).map(place_of),
  }
}

fn point_at(cm: (Int, Int)) -> Point { Point.cm(cm.0, cm.1) }

fn place_of(turn: Turn) -> Point { point_at(turn.place()) }

fn polygon(center: Point, radius: F64, sides: Int) -> Shape {
  Shape(List.filled_by(sides, side => around(center, radius, tau * F64(side) / F64(sides))))
}

fn around(center: Point, radius: F64, angle: F64) -> Point {
  center.plus((Vector.toward(angle) * radius).to_point())
}

fn edges(outline: [Point]) -> List<Segment> {
  claim result == sides(outline)

  List.filled_by(outline.size, i => Segment {
    from: outline[i],
    to: outline[(i + 1) % outline.size],
  })
}

fn faces(outlines: [List<Point>]) -> List<Shape> {
  claim result.size == all_sides(outlines).size
  claim every i, side in all_sides(outlines) { result[i].corners == [side.from, side.to] }

  var all = List<Segment>()
  for at, outline in outlines {
    invariant all == all_sides(outlines[..at])

    all.append(edges(outline))
  }

  all.map(edge => Shape([edge.from, edge.to]))
}

fn carve(wall: [Turn]) -> List<Point> {
  var outline = List<Point>()
  for i, turn in wall {
    before = place_of(wall[(i + wall.size - 1) % wall.size])
    after = place_of(wall[(i + 1) % wall.size])
    match turn {
      :corner(_, _) => outline.push(place_of(turn))
      :alcove(_, _) => outline.append(niche(before, place_of(turn), after))
    }
  }

  outline
}

// An arc that leaves the wall on its way in from `before`, and rejoins it on its way to `after`.
fn niche(before: Point, center: Point, after: Point) -> List<Point> {
  start = Vector.at(before.minus(center)).angle()
  sweep = (Vector.at(after.minus(center)).angle() - start).floor_mod(tau)
  List.filled_by(8, step => around(center, niche_radius, start + sweep * F64(step) / 7.0))
}

// A line that's drawn leftward from the water crosses an odd number of rock faces.
pub spec fn Cave.has_water_at(self, point: Point) -> Bool {
  all_sides(@outlines).count(side => is_crossed(side, point)) % 2 == 1
}

// A face that's level with the point at one end counts only if that's its top.
spec fn is_crossed(face: Segment, point: Point) -> Bool {
  (face.from.y <= point.y < face.to.y and bearing(face, point) < 0)
    or (face.to.y <= point.y < face.from.y and bearing(face, point) > 0)
}

// It's positive for a point on the right hand of someone who walks along the face.
spec fn bearing(face: Segment, point: Point) -> Int {
  (face.to.x - face.from.x) * (point.y - face.from.y)
    - (face.to.y - face.from.y) * (point.x - face.from.x)
}

pub fn Cave.is_water(self, point: Point) -> Bool {
  claim result == @has_water_at(point)

  @rock_faces.count(face => passes_left_of(face.edge(0), point)) % 2 == 1
}

// The same test, for one outline by itself.
pub spec fn is_inside(outline: [Point], point: Point) -> Bool {
  opaque

  sides(outline).count(side => is_crossed(side, point)) % 2 == 1
}

pub fn surrounds(outline: [Point], point: Point) -> Bool {
  claim result == is_inside(outline, point)

  edges(outline).count(edge => passes_left_of(edge, point)) % 2 == 1
}

fn passes_left_of(face: Segment, point: Point) -> Bool {
  claim result == is_crossed(face, point)

  (top, bottom) = if face.from.y < face.to.y { (face.from, face.to) } else { (face.to, face.from) }
  top.y <= point.y < bottom.y and bottom.minus(top).turned().dot(point.minus(top)) < 0
}

// The mineral that's in the water before anything has grown. `recipe` has to be the same way round
// as this cave.
pub fn Cave.dissolve(self, recipe: Plan) -> Mineral {
  var pockets = List<Pocket>()
  for y in pocket_spacing / 2..plan.height by pocket_spacing {
    for x in pocket_spacing / 2..plan.width by pocket_spacing {
      at = Point.cm(x, y)
      if @is_water(at) { pockets.push(Pocket { at, units: richness(recipe, at) }) }
    }
  }

  Mineral(pockets)
}

fn richness(recipe: Plan, at: Point) -> Size {
  var units = F64(recipe.richness)
  for patch in recipe.patches { units += (F64(patch.richness) - units) * strength(patch, at) }
  units.round().to_int_clamped(0, 9999)
}

// A patch has its full strength out to two thirds of its radius, and then fades.
fn strength(patch: Patch, at: Point) -> F64 {
  distance = Vector.at(at.minus(Point.cm(patch.x, patch.y))).length()
  (3.0 * (1.0 - distance / F64(patch.radius))).clamp(0.0, 1.0)
}
