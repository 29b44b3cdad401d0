// A slow, plain account of the brief's rules. It works in floats, and shares no geometry with the
// code that it checks.
import ./cave { Cave }
import ./grove { Grove }
import ./point { Point }

pub type Place = (F64, F64)

pub fn place(point: Point) -> Place { (F64(point.x) / 256.0, F64(point.y) / 256.0) }

fn sides(outline: [Point]) -> List<(Place, Place)> {
  List.filled_by(outline.size, i => (place(outline[i]), place(outline[(i + 1) % outline.size])))
}

fn turn(a: Place, b: Place, c: Place) -> F64 {
  (b.0 - a.0) * (c.1 - a.1) - (b.1 - a.1) * (c.0 - a.0)
}

pub fn cross(one: [Point], other: [Point]) -> Bool {
  others = sides(other)
  sides(one).any(((a, b)) => {
    others.any(
      ((c, d)) => turn(a, b, c) * turn(a, b, d) < 0.0 and turn(c, d, a) * turn(c, d, b) < 0.0
    )
  })
}

// Seen from inside, an outline goes once around.
pub fn surrounds(outline: [Point], p: Place) -> Bool {
  var angle = 0.0
  for (a, b) in sides(outline) {
    angle += turn(p, a, b).atan2((a.0 - p.0) * (b.0 - p.0) + (a.1 - p.1) * (b.1 - p.1))
  }

  angle.abs() > 3.0
}

pub fn is_wet(grove: Grove, p: Place) -> Bool {
  surrounds(grove.cave.outlines[0], p)
    and not grove.cave.outlines[1..].any(boulder => surrounds(boulder, p))
}

fn distance(outline: [Point], point: Point) -> F64 {
  (x, y) = place(point)
  var least = F64.infinity()
  for (a, b) in sides(outline) {
    (dx, dy) = (b.0 - a.0, b.1 - a.1)
    t = (((x - a.0) * dx + (y - a.1) * dy) / (dx * dx + dy * dy)).clamp(0.0, 1.0)
    least = min(least, (a.0 + t * dx - x).hypot(a.1 + t * dy - y))
  }

  least
}

fn are_within(one: [Point], other: [Point], cm: F64) -> Bool {
  one.any(corner => distance(other, corner) <= cm)
    or other.any(corner => distance(one, corner) <= cm)
}

// Which alcoves are lit, if every limit on distance is scaled by `slack`.
pub fn lit_alcoves(grove: Grove, slack: F64) -> List<Bool> {
  outlines = grove.beams.map(beam => beam.shape.corners)
  var lit = outlines.map(outline => are_within(outline, grove.cave.lamp.corners, 4.0 * slack))
  for _ in outlines {
    for i, one in outlines {
      for j, other in outlines {
        if lit[i] and are_within(one, other, 4.0 * slack) { lit[j] = true }
      }
    }
  }

  grove.cave.alcoves.map(alcove => {
    outlines.size.any_below(i => lit[i] and distance(outlines[i], alcove) <= 46.0 * slack)
  })
}

// A unit is one layer of one segment, which is 1 cm by 3.
pub fn units_in_beams(grove: Grove) -> Int {
  grove.beams.sum(beam => beam.length_cm() * beam.width_cm() / 3)
}

pub fn units_in_water(grove: Grove) -> Int {
  grove.mineral.pockets.sum(pocket => Int(pocket.units))
}

fn lies_on(a: Place, b: Place, p: Place) -> Bool {
  turn(a, b, p) == 0.0 and (a.0 - p.0) * (b.0 - p.0) + (a.1 - p.1) * (b.1 - p.1) <= 0.0
}

fn is_on(outline: [Point], point: Point) -> Bool {
  sides(outline).any(((a, b)) => lies_on(a, b, place(point)))
}

fn meet(one: [Point], other: [Point]) -> Bool {
  cross(one, other) or one.any(p => is_on(other, p)) or other.any(p => is_on(one, p))
}

// Each corner is on its own two sides, and no other.
fn is_simple(outline: [Point]) -> Bool {
  not cross(outline, outline)
    and outline.all(p => sides(outline).count(((a, b)) => lies_on(a, b, place(p))) == 2)
}

// The rules of a sound cave that are about its shape, and the count of its alcoves.
pub fn is_sound(cave: Cave) -> Bool {
  (wall, boulders) = (cave.outlines[0], cave.outlines[1..])
  solids = boulders + [cave.lamp.corners, cave.ring.corners]
  for outline in cave.outlines {
    if not is_simple(outline) { return false }
    if not outline.map(place).all(((x, y)) => 0.0 <= x <= 1440.0 and 0.0 <= y <= 900.0) {
      return false
    }
  }

  for i, one in solids {
    if meet(wall, one) or not one.all(p => surrounds(wall, place(p))) { return false }
    for j, other in solids {
      if i != j and (meet(one, other) or other.any(p => surrounds(one, place(p)))) { return false }
    }
  }

  1 <= cave.alcoves.size <= 6 and cave.alcoves.all(middle => {
    surrounds(wall, place(middle))
      and not boulders.any(boulder => surrounds(boulder, place(middle)))
      and not cave.outlines.any(outline => is_on(outline, middle))
  })
}
