import ./aim { Aim }
import ./beam { Build }
import ./caves { levels }
import ./plan { Plan }
import ./samples { play_out, played, room }

fn report_after(plan: Plan, shots: [Aim]) -> Text { report(played(plan, shots), "A tip.") }

const drop = Aim { notch: 540, power: 10 }

test "the report gives the newest beam's length, what stopped it and whether it's lit" {
  expect report_after(room(), []) == "A tip."

  // The floor is 470 cm below the sling's ring.
  expect report_after(room(), [drop])
    == "The beam grew 4.7 m and met the sling. No chain joins it to the lamp yet."

  // This one lands on top of the lamp, 91 cm below the ring.
  expect report_after(Plan { ..room(), sling: (700, 300) }, [drop])
    == "The beam grew 0.9 m and met the sling. It carries the lamp's glow."
  expect report_after(room(0), [drop])
    == "The beam grew 0.1 m and starved for want of mineral. No chain joins it to the lamp yet."
}

test "a beam that goes on thickening isn't said to have starved" {
  // Its tip is in Thin Water's black patch, but its sides are still in the green.
  var round = played(levels[3].plan, [Aim { notch: 21, power: 69 }])
  (said, width) = (report(round, ""), round.grove.beams[0].width_cm())
  play_out(edit round, [Aim { notch: 0, power: 70 }])
  expect (width, round.grove.beams[0].width_cm()) == (26, 36)
  expect said
    == "The beam grew 3.0 m and ran out of mineral at its tip. No chain joins it to the lamp yet."
}

test "a beam that's said to have starved stays as it is, whatever is shot next" (
  cave: u8,
  aims: [Aim; 5],
) {
  set_time_limit(120s)
  var round = Round(levels[Int(cave) % levels.size].plan), starved = Map<Int, Build>()
  for aim in aims {
    if not round.flick(aim) { continue }
    round.finish()
    beams = round.grove.beams
    expect starved.all((index, build) => beams[index].build == build)
    if report(round, "").contains("starved") {
      starved[beams.size - 1] = beams[beams.size - 1].build
    }
  }
}

test "a beam with room and mineral isn't promised more growth, since the next seed may stop it" {
  shots = [(413, 81), (199, 67), (486, 85), (254, 57), (57, 19)]
  var round = played(levels[5].plan, shots.map(((notch, power)) => Aim { notch, power }))
  (said, build) = (report(round, ""), round.grove.beams[4].build)
  play_out(edit round, [Aim { notch: 123, power: 54 }])
  expect round.grove.beams[4].build == build and said.contains("may grow on after the next seed")
}

test "the report says when the pouch is empty" {
  aims = List.filled_by(12, i => Aim { notch: i * 50, power: 30 })
  expect report_after(room(0), aims) == "The pouch is empty. Undo a seed, or start over."
}

test "a score is told against par" {
  expect [1, 3, 4].map(seeds => against_par(seeds, 3)) == ["2 under par", "On par", "1 over par"]
}
