// Plays a whole game, and holds each of its shots against the plain rules in model.tests.
import ./aim { Aim }
import ./caves { Level }
import ./flight { Flight, fly }
import ./grove { Grove }
import ./light { shine }
import ./model
import ./round { Round }

// Random shots seldom light an alcove, so a game may begin with some of the solution.
pub fn check_game(level: Level, solved: Int, aims: [Aim]) {
  var round = Round(level.plan)
  dissolved = model.units_in_water(round.grove)
  for aim in level.solution[..min(solved, max(level.par() - 1, 0))] + aims {
    before = copy round.grove
    if not round.flick(aim) { continue }
    check_flight(before, fly(before, aim))
    round.finish()
    check_solids(round.grove)
    check_light(before, round.grove)

    // Each seed brings four units of its own.
    expect model.units_in_water(round.grove) + model.units_in_beams(round.grove)
      == dissolved + 4 * round.shots.size
  }
}

fn check_flight(grove: Grove, flight: Flight) {
  for step in 0..flight.path.size by 7 {
    place = (flight.path[step].x, flight.path[step].y)
    expect model.is_wet(grove, place)
    expect not grove.beams.any(beam => model.surrounds(beam.shape.corners, place))
  }
}

fn check_solids(grove: Grove) {
  for i, beam in grove.beams {
    corners = beam.shape.corners
    expect corners.all(corner => model.is_wet(grove, model.place(corner)))
    expect not grove.cave.outlines.any(outline => model.cross(corners, outline))
    for j, other in grove.beams {
      if i == j { continue }
      expect not model.cross(corners, other.shape.corners)
      expect not model.surrounds(other.shape.corners, model.place(beam.tip))
    }

    // A beam that's said to have met something does touch it.
    match grove.blocker(i, :lengthen) {
      some(:beam) => expect grove.beams.count(other => beam.shape.touches(other.shape)) > 1
      some(:lamp) => expect beam.shape.touches(grove.cave.lamp)
      some(:rock) => expect grove.cave.rock_faces.any(face => beam.shape.touches(face))
      else => {}
    }
  }
}

// The model's floats round, so the two may differ right at a limit.
fn check_light(before: Grove, grove: Grove) {
  (surely, perhaps) = (model.lit_alcoves(grove, 0.999999), model.lit_alcoves(grove, 1.000001))
  for i, chain in shine(grove).alcoves {
    expect if chain is none { not surely[i] } else { perhaps[i] }
    expect chain is not none or shine(before).alcoves[i] is none
  }
}
