import ./aim { Aim }
import ./caves { levels }

fn heard(aim: Aim) -> List<Cue> {
  var round = Round(levels[0].plan), cues = List<Cue>()
  expect round.flick(aim)
  while round.is_busy() {
    before = Counts(round)
    round.advance(0.02)
    cues.append(cues_between(before, Counts(round)))
  }

  cues
}

test "a winning seed sticks, lights its alcove in the fourth century, and wins after the sixth" {
  // The beam is 405 cm long when it touches the lamp, which takes 399 years.
  expect heard(Aim { notch: 26, power: 59 }) == [
    :stick, :century(1), :century(2), :century(3), :glow, :alcove(1), :century(4), :century(5),
    :century(6), :victory,
  ]
}

test "each rebound is heard once" {
  // Straight down at 760 cm/s, it meets the floor at 630, and comes back to it slowly.
  expect heard(Aim { notch: 540, power: 40 })[..2] == [:rebound, :stick]
}
