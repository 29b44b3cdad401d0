import ./cave { Cave }
import ./flight { Flight, fly }
import ./grove { Grove }
import ./light { shine }
import ./model
import ./plan
import ./round { Round }

test "every cave has its own name" {
  expect Set.of(levels.map(level => level.name)).size == levels.size
}

test "a cave fits in the picture, and its walls never cross" {
  cave = Cave(levels[each(0..levels.size)].plan)
  for face in cave.rock_faces {
    corner = face.corners[0]
    expect 0 < corner.x / 256 < plan.width and 0 < corner.y / 256 < plan.height

    // A face meets itself and its two neighbors, and no other.
    expect cave.rock_faces.count(other => not face.is_clear_of(other)) == 3
  }
}

test "the lamp, the sling and the alcoves are in open water" {
  cave = Cave(levels[each(0..levels.size)].plan)
  expect (cave.alcoves + [cave.lamp_center, cave.sling]).all(place => cave.is_water(place))
  expect cave.rock_faces.all(face => face.is_clear_of(cave.lamp) and face.is_clear_of(cave.ring))
}

test "each cave's solution lights it, with its last seed and no sooner" {
  level = levels[each(0..levels.size)]
  var round = Round(level.plan)
  for aim in level.solution {
    expect round.flick(aim)
    round.finish()
  }

  expect round.is_won() and round.shots.size == level.par()
}

// Random shots seldom light an alcove, so a game may begin with some of the solution.
pub fn check_game(level: Level, solved: Int, aims: [Aim]) {
  var round = Round(level.plan)
  dissolved = model.units_in_water(round.grove)
  for aim in level.solution[..min(solved, max(level.par() - 1, 0))] + aims {
    before = copy round.grove
    if not round.flick(aim) { continue }
    check_flight(before, fly(before, aim))
    round.finish()
    check_solids(round.grove)
    check_light(before, round.grove)

    // Each seed brings four units of its own.
    expect model.units_in_water(round.grove) + model.units_in_beams(round.grove)
      == dissolved + 4 * round.shots.size
  }
}

fn check_flight(grove: Grove, flight: Flight) {
  for step in 0..flight.path.size by 7 {
    place = (flight.path[step].x, flight.path[step].y)
    expect model.is_wet(grove, place)
    expect not grove.beams.any(beam => model.surrounds(beam.shape.corners, place))
  }
}

fn check_solids(grove: Grove) {
  for i, beam in grove.beams {
    corners = beam.shape.corners
    expect corners.all(corner => model.is_wet(grove, model.place(corner)))
    expect not grove.cave.outlines.any(outline => model.cross(corners, outline))
    for j, other in grove.beams {
      if i == j { continue }
      expect not model.cross(corners, other.shape.corners)
      expect not model.surrounds(other.shape.corners, model.place(beam.tip))
    }

    // A beam that's said to have met something does touch it.
    match grove.blocker(i, :lengthen) {
      some(:beam) => expect grove.beams.count(other => beam.shape.touches(other.shape)) > 1
      some(:lamp) => expect beam.shape.touches(grove.cave.lamp)
      some(:rock) => expect grove.cave.rock_faces.any(face => beam.shape.touches(face))
      else => {}
    }
  }
}

// The model's floats round, so the two may differ right at a limit.
fn check_light(before: Grove, grove: Grove) {
  (surely, perhaps) = (model.lit_alcoves(grove, 0.999999), model.lit_alcoves(grove, 1.000001))
  for i, chain in shine(grove).alcoves {
    expect if chain is none { not surely[i] } else { perhaps[i] }
    expect chain is not none or shine(before).alcoves[i] is none
  }
}

test "whole games keep the brief's rules, by a plain model of them" (
  cave: u8,
  solved: u8,
  aims: [Aim; 4],
) {
  set_time_limit(120s)
  check_game(levels[Int(cave) % levels.size], Int(solved) % 6, aims)
}

test "a seed that passes within half a grain of a beam stays outside it" {
  aims = [(0, 15), (5, 18), (5, 10), (4, 10)].map(((notch, power)) => Aim { notch, power })
  check_game(levels[3], 0, aims)
}

test "the model agrees that each solution lights its cave" {
  level = levels[each(0..levels.size)]
  check_game(level, level.par(), [level.solution[level.par() - 1]])
}

// These are what earlier versions grew. A change to them changes the caves that people have saved.
test "saved shots still grow the same beams" {
  (index, sizes) = each(
    (0, "390x16"),
    (1, "600x28 552x24"),
    (2, "408x32 486x23"),
    (3, "633x33 516x26"),
    (4, "486x36 498x22 606x26"),
    (5, "681x27 567x32 363x19"),
    (6, "1257x22 51x6 504x36 342x22"),
    (7, "954x25 273x23 435x34 585x33 666x33 132x16"),
  )
  var round = Round(levels[index].plan)
  for aim in levels[index].solution {
    expect round.flick(aim)
    round.finish()
  }

  expect round.grove.beams.map(beam => "{beam.length_cm()}x{beam.width_cm()}").join(" ") == sizes
}
