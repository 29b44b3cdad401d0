// Why it's enough to ask whether a beam's outline enters an alcove's ring.
part of beam

pub proof fn enters_by_its_outline(beam: Beam, middle: Point) {
  spec (corners, radius) = (beam.shape.spots(), 46 * grains_per_cm)
  claim beam.enters_ring(middle) == is_outline_near(corners, middle.spot(), radius)

  prove every spot: Spot {
    if spot.is_on(corners) { spot.is_among(corners) }
  } by {
    outline_is_among(corners, spot)
  }

  prove every spot: Spot {
    if spot.is_among(corners) and are_within(spot, middle.spot(), radius) {
      is_outline_near(corners, middle.spot(), radius)
    }
  } by {
    outline_is_as_near(corners, spot, middle.spot(), radius)
    is_too_thin_to_cover(beam, middle)
  }
}

// From inside a beam, it's at most 38 cm to its right side.
proof fn is_too_thin_to_cover(beam: Beam, middle: Point) {
  spec (corners, radius) = (beam.shape.spots(), 46 * grains_per_cm)
  claim if beam.shape.holds(middle.spot()) { is_outline_near(corners, middle.spot(), radius) }

  if not beam.shape.holds(middle.spot()) { return }
  rightward = Spot { x: -beam.stance.heading.y, y: beam.stance.heading.x, scale: 0 }
  finds_way_out(corners, middle.spot(), rightward)
  prove every exit: Spot {
    every weights: Weights {
      if exit.is_on(corners) and exit.is_mix(middle.spot(), rightward, weights) {
        are_within(exit, middle.spot(), radius)
      }
    }
  } by {
    outline_is_among(corners, exit)

    // Neither the alcove's middle nor the way out is far from the beam's middle line.
    is_slender(beam, middle.spot())
    is_slender(beam, exit)
    side_is_near(beam.stance, middle, exit, weights)
  }
}

// How far a spot is to the right of the beam's middle line, times a centimeter and the spot's
// scale.
spec fn Stance.aside(self, spot: Spot) -> Int {
  (spot.y - @root.y * spot.scale) * @heading.x - (spot.x - @root.x * spot.scale) * @heading.y
}

spec fn Stance.is_within_19_cm(self, spot: Spot) -> Bool {
  -19 * @layer() * spot.scale <= @aside(spot) <= 19 * @layer() * spot.scale
}

proof fn is_slender(beam: Beam, spot: Spot) {
  require beam.shape.holds(spot)
  claim beam.stance.is_within_19_cm(spot)

  (stance, left, right) = (beam.stance, beam.build.left, beam.build.right)
  (root, heading, c) = (stance.root, stance.heading, corners_of(stance, beam.build))
  stance_is_bounded(stance)
  prove stance.aside(c[0]) == -left * stance.across()
    and stance.aside(c[4]) == right * stance.across()
  prove stance.aside(c[1]) == -left * stance.layer()
    and stance.aside(c[3]) == right * stance.layer()
  prove stance.aside(c[2]) == 0
  prove every corner in c { stance.is_within_19_cm(corner) }
  at_root = root.x * heading.y - root.y * heading.x
  on_left = Line { per_x: -heading.y, per_y: heading.x, offset: 19 * stance.layer() + at_root }
  on_right = Line { per_x: heading.y, per_y: -heading.x, offset: 19 * stance.layer() - at_root }
  prove on_left.faces(c) and on_right.faces(c)
  prove on_left.side(spot) >= 0 and on_right.side(spot) >= 0
}

proof fn side_is_near(stance: Stance, middle: Point, exit: Spot, weights: Weights) {
  require exit.is_mix(
    middle.spot(),
    Spot { x: -stance.heading.y, y: stance.heading.x, scale: 0 },
    weights,
  )
  require stance.is_within_19_cm(middle.spot()) and stance.is_within_19_cm(exit)
  claim are_within(exit, middle.spot(), 46 * grains_per_cm)

  stance_is_bounded(stance)
  (scale, cm, layer) = (weights.first, weights.second, stance.layer())
  cancels(cm, 38 * scale, layer)
  prove cm * cm <= 38 * 38 * scale * scale
}
