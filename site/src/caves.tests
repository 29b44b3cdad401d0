import ./cave { Cave }
import ./plan
import ./referee { check_game }
import ./samples { played }

test "every cave has its own name" {
  expect Set.of(levels.map(level => level.name)).size == levels.size
}

test "a cave fits in the picture, and its walls never cross" {
  cave = Cave.as_played(levels[each(0..levels.size)].plan)
  for face in cave.rock_faces {
    corner = face.corners[0]
    expect 0 < corner.x / 256 < plan.width and 0 < corner.y / 256 < plan.height

    // A face meets itself and its two neighbors, and no other.
    expect cave.rock_faces.count(other => not face.is_clear_of(other)) == 3
  }
}

test "the lamp, the sling and the alcoves are in open water" {
  cave = Cave.as_played(levels[each(0..levels.size)].plan)
  expect (cave.alcoves + [cave.lamp_center, cave.sling]).all(place => cave.is_water(place))
  expect cave.rock_faces.all(face => face.is_clear_of(cave.lamp) and face.is_clear_of(cave.ring))
}

test "each cave's solution lights it, with its last seed and no sooner" {
  level = levels[each(0..levels.size)]
  round = played(level.plan, level.solution)
  expect round.is_won() and round.shots.size == level.par()
}

test "whole games keep the brief's rules, by a plain model of them" (
  cave: u8,
  solved: u8,
  aims: [Aim; 4],
) {
  set_time_limit(120s)
  check_game(levels[Int(cave) % levels.size], Int(solved) % 6, aims)
}

test "a seed that passes within half a grain of a beam stays outside it" {
  aims = [(0, 15), (5, 18), (5, 10), (4, 10)].map(((notch, power)) => Aim { notch, power })
  check_game(levels[3], 0, aims)
}

test "the model agrees that each solution lights its cave" {
  level = levels[each(0..levels.size)]
  check_game(level, level.par(), [level.solution[level.par() - 1]])
}

// These are what earlier versions grew. A change to them changes the caves that people have saved.
test "saved shots still grow the same beams" {
  (index, sizes) = each(
    (0, "390x16"),
    (1, "600x28 552x24"),
    (2, "408x32 486x23"),
    (3, "633x33 516x26"),
    (4, "486x36 498x22 606x26"),
    (5, "681x27 567x32 363x19"),
    (6, "1257x22 51x6 504x36 342x22"),
    (7, "954x25 273x23 435x34 585x33 666x33 132x16"),
  )
  round = played(levels[index].plan, levels[index].solution)
  expect round.grove.beams.map(beam => "{beam.length_cm()}x{beam.width_cm()}").join(" ") == sizes
}
