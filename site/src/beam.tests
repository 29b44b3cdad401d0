import ./shape { touching_gap }

const east = Vector { x: 1.0 }
const upright = Vector { y: 1.0 }

fn grown(stance: Stance, steps: [Step]) -> Beam {
  var beam = Beam(stance)
  for step in steps {
    if beam.is_ready_for(step) { beam = beam.after(step) }
  }

  beam
}

test "a beam stands square on a wall that it faces, and comes to a point" {
  beam = built(Stance(Vector {}, east, upright), Build { segments: 100, left: 10, right: 4 })
  corners = [(0, -10), (290, -10), (300, 0), (288, 4), (0, 4)]
  expect beam.shape.corners == corners.map(((x, y)) => Point.cm(x, y))
  expect (beam.length_cm(), beam.width_cm()) == (300, 14)
}

test "a beam's foot lies along a slanted wall, whichever way the wall runs" {
  wall = Vector { x: 2.0, y: 1.0 } * each(1.0, -7.0)
  beam = built(Stance(Vector {}, east, wall), Build { segments: 100, left: 10, right: 4 })
  expect (beam.shape.corners[0], beam.shape.corners[4]) == (Point.cm(-20, -10), Point.cm(8, 4))
}

test "a short beam stays slender, and a long one stops thickening at 36 cm" {
  (segments, width) = each((8, 2), (10, 4), (52, 20), (400, 36))
  steps = List.filled(segments - 2, Step.lengthen)
    + List.filled(30, Step.thicken_left)
    + List.filled(30, Step.thicken_right)
  expect grown(Stance(Vector {}, east, upright), steps).width_cm() == width
}

fn is_convex_by_edges(shape: Shape) -> Bool {
  shape.edges().all(edge => {
    inward = edge.to.minus(edge.from).turned()
    shape.corners.all(corner => inward.dot(corner.minus(edge.from)) >= 0)
  })
}

test "a seed on the steepest slant is convex, though its footing rounds to more than that" {
  // Rounding gives this one a footing of (-361, -725), which came up in The Queen's Eye.
  stance = Stance(Vector {}, Vector.toward(225.1.to_radians()), Vector.toward(50.0.to_radians()))
  expect (stance.heading, stance.footing)
    == (Point { x: -181, y: -181 }, Point { x: -362, y: -724 })
  expect is_convex_by_edges(Beam(stance).shape)
}

// Stance's `where` is checked as each one is made, so this also shows that no landing panics.
test "at every angle, a footing is within half a millimeter of the slant that it stands on" {
  for tenth in 0..3600 {
    along = Vector.toward((F64(tenth) / 10.0).to_radians())
    for slant in [
      -50.0, -3.0, -2.99, -2.98, -2.97, -2.9, -1.0, 0.0, 0.3, 2.0, 2.96, 2.98, 3.0, 9.0,
    ] {
      stance = Stance(Vector {}, along * 300.0, along.turned() + along * slant)
      expect (Vector.at(stance.heading) - along).length() < 0.003
      expect (Vector.at(stance.footing) - along.turned() - along * slant.clamp(-3.0, 3.0)).length()
        < 0.05
      expect is_convex_by_edges(Beam(stance).shape)
    }
  }
}

test "a step keeps a beam convex, and moves no corner as far as the touching gap" (
  heading: u8,
  surface: u8,
  steps: List<Step>,
  last: Step,
) {
  stance = Stance(Vector {}, Vector.toward(F64(heading)), Vector.toward(F64(surface)))
  before = grown(stance, steps)
  if not before.is_ready_for(last) { return }
  after = before.after(last).shape
  for i, edge in after.edges() {
    inward = edge.to.minus(edge.from).turned()
    expect after.corners.all(corner => inward.dot(corner.minus(edge.from)) >= 0)
    expect Vector.at(edge.from.minus(before.shape.corners[i])).length() * 256.0 < F64(touching_gap)
  }
}
