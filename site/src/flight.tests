import ./samples { room, seed, sown, stretched }

fn landing_of(flight: Flight) -> Stance { flight.landing else panic("the seed didn't take root") }

fn speed_before(flight: Flight, step: Int) -> F64 {
  (flight.path[step - 1] - flight.path[step - 2]).length() * steps_per_second
}

test "a slow seed sticks to the first wall, and points back the way that it came" {
  flight = fly(sown(room(), []), Aim { notch: 360, power: 25 })
  stance = landing_of(flight)
  expect flight.rebounds == [] and Vector.at(stance.root).x.is_near(101.5, 0.1)

  // After 0.51 s it's moving left at 315 cm/s and sinking at 55, which is a slope of 10 degrees.
  expect Vector.at(stance.heading).angle().to_degrees().is_near(-9.9, 0.5)
}

test "a fast seed rebounds as light does from a mirror, and loses some speed" {
  flight = fly(sown(room(), []), Aim { notch: 300, power: 80 })
  step = flight.rebounds[0]
  before = flight.path[step - 1] - flight.path[step - 2]
  after = flight.path[step + 1] - flight.path[step]
  expect (after.x / before.x).is_near(-0.85, 0.01) and (after.y / before.y).is_near(0.85, 0.01)
}

test "a beam is a wall for later shots, and a seed that sticks to one touches it" {
  var grove = stretched(sown(room(), [seed(500, 798, 270)]))
  expect fly(grove, Aim { notch: 0, power: 100 }).path.all(place => place.x < 500.0)
  expect fly(sown(room(), []), Aim { notch: 0, power: 100 }).path.any(place => place.x > 1200.0)
  expect grove.plant(landing_of(fly(grove, Aim { notch: 0, power: 25 })))
  expect grove.beams[1].shape.touches(grove.beams[0].shape)
}

test "a seed stays in the water, rebounds only while it's fast, and sticks when it's slow" (
  aim: Aim,
) {
  grove = stretched(sown(room(), [seed(102, 700, 350), seed(900, 102, 100)]))
  flight = fly(grove, aim)
  expect flight.path.size < most_steps
  expect flight.path.all(place => 100.0 < place.x < 1360.0 and 100.0 < place.y < 800.0)
  expect not flight.path.any(place => 600.0 < place.x < 680.0 and 160.0 < place.y < 240.0)

  // A speed can't be read from the path just after a rebound. It changes by a few cm/s each step.
  for step in flight.rebounds + [flight.path.size - 1] {
    if flight.rebounds.has(step - 1) { continue }
    if flight.rebounds.has(step) {
      expect speed_before(flight, step) > sticking_speed
    } else {
      expect speed_before(flight, step) < sticking_speed + 5.0
    }
  }
}

test "a seed stands where its path ends, facing back along it, unless it's wedged in a corner" {
  set_time_limit(120s)
  grove = stretched(sown(room(), [seed(102, 700, 350), seed(900, 102, 100)]))
  solids = grove.cave.rock_faces + grove.beams.map(beam => beam.shape) + [grove.cave.ring]
  for notch in 0..720 {
    for power in 10..=100 by 30 {
      flight = fly(grove, Aim { notch, power })
      last = flight.path.size - 1
      stance = flight.landing else {
        // A seed is 6 cm long and stands 1.5 cm off its wall, so a second solid has to be that
        // near.
        expect solids.count(solid => solid.is_near(flight.path[last].to_point(), 8 * 256)) > 1
        continue
      }

      expect (Vector.at(stance.root) - flight.path[last]).length().is_near(1.5, 0.01)

      // The last step is cut short by the wall, so the direction is read from the one before it.
      // In between, sinking adds 1.08 cm/s, and the heading is then rounded to a grain.
      if flight.rebounds.has(last - 1) { continue }
      came_from = (flight.path[last - 2] - flight.path[last - 1]).unit()
      expect (Vector.at(stance.heading) - came_from).length()
        < 1.2 / speed_before(flight, last) + 0.003
    }
  }
}
