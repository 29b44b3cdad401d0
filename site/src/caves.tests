import ./cave { Cave }
import ./plan
import ./round { Round }

test "every cave has its own name" {
  expect Set.of(levels.map(level => level.name)).size == levels.size
}

test "a cave fits in the picture, and its walls never cross" {
  cave = Cave(levels[each(0..levels.size)].plan)
  for face in cave.rock_faces {
    corner = face.corners[0]
    expect 0 < corner.x / 256 < plan.width and 0 < corner.y / 256 < plan.height

    // A face meets itself and its two neighbors, and no other.
    expect cave.rock_faces.count(other => not face.is_clear_of(other)) == 3
  }
}

test "the lamp, the sling and the alcoves are in open water" {
  cave = Cave(levels[each(0..levels.size)].plan)
  expect (cave.alcoves + [cave.lamp_center, cave.sling]).all(place => cave.is_water(place))
  expect cave.rock_faces.all(face => face.is_clear_of(cave.lamp) and face.is_clear_of(cave.ring))
}

test "each cave's solution lights it, with its last seed and no sooner" {
  level = levels[each(0..levels.size)]
  var round = Round(level.plan)
  for aim in level.solution {
    expect round.flick(aim)
    round.finish()
  }

  expect round.is_won() and round.shots.size == level.par()
}
