// Looks for a short way to light each cave, to be pasted into caves.stet as its solution. It takes
// about a quarter of an hour: `stet build tools/solve.stet && tmp/solve`.
import parallel
import /site/src/aim { Aim }
import /site/src/cave { alcove_radius }
import /site/src/caves { levels }
import /site/src/flight { fly }
import /site/src/light { shine }
import /site/src/plan
import /site/src/point { Segment, grains_per_cm }
import /site/src/round { Round }
import /site/src/shape { Shape }

// The search follows this many of the most promising rounds after each seed.
const rounds_kept = 8
const most_seeds = 6

// How much worse a slightly missed shot may be, in centimeters of `distance_left`.
const slack = 60

data Try { distance: Int, round_index: Int, aim: Aim }

fn main() {
  for level in levels {
    shots = solve(Round(level.plan)).map(aim => "Aim \{ notch: {aim.notch}, power: {aim.power} }")
    Console.print("{level.name}: [{shots.join(", ")}]")
  }
}

fn solve(take start: Round) -> List<Aim> {
  var rounds: List<Round> = [start]
  while rounds.first() is some(best) and best.shots.size <= most_seeds {
    Log.line("  {best.shots.size} seeds leave {distance_left(best)} cm")
    if best.is_won() { return best.shots }
    rounds = best_next(rounds)
  }

  []
}

fn best_next(rounds: [Round]) -> List<Round> {
  var tries = List<Try>(), next = List<Round>()
  for round_index, round in rounds {
    tries.append(parallel.map(aims(), aim => Try {
      distance: distance_left(after(round, aim)),
      round_index,
      aim,
    }))
  }

  // Of two shots that do as well, the gentler is the easier to follow.
  tries.sort_by(it => (it.distance, it.aim.power))
  for it in tries {
    if next.size == rounds_kept { break }
    round = rounds[it.round_index]
    outcome = after(copy round, it.aim)
    if outcome.shots.size == round.shots.size or next.any(kept => are_alike(kept, outcome)) {
      continue
    }

    if is_open(outcome) and is_forgiving(round, it) { next.push(outcome) }
  }

  next
}

// Rounds that are nearly the same would all come to the same dead end.
fn are_alike(a: Round, b: Round) -> Bool {
  a.grove.beams.all(one => b.grove.beams.any(other => {
    other.shape.is_near(one.tip, 70 * grains_per_cm)
      and other.shape.is_near(one.stance.root, 70 * grains_per_cm)
  }))
}

// Beams are walls, so the most promising shot often shuts the sling off from an alcove.
fn is_open(round: Round) -> Bool {
  var landings = List<Segment>()
  for i, aim in aims() {
    if i % 5 == 0 and fly(round.grove, aim).landing is some(stance) {
      landings.push(Segment { from: stance.root, to: stance.root })
    }
  }

  round.grove.cave.alcoves.all(alcove => {
    round.grove.beams.any(beam => beam.shape.is_near(alcove, alcove_radius))
      or landings.any(landing => landing.is_near(alcove, 70 * grains_per_cm))
  })
}

fn aims() -> List<Aim> {
  var all = List<Aim>()
  for notch in 0..720 by 4 {
    for power in 12..=100 by 4 { all.push(Aim { notch, power }) }
  }

  all
}

// A par that rests on a fluke would be out of a person's reach.
fn is_forgiving(round: Round, shot: Try) -> Bool {
  [(1, 0), (-1, 0), (0, 1), (0, -1)].all(((notches, power)) => {
    distance_left(after(copy round, shot.aim.nudged(notches: notches, power: power)))
      <= shot.distance + slack
  })
}

fn after(take round: Round, aim: Aim) -> Round {
  if round.flick(aim) { round.finish() }
  round
}

// The total of the gaps that are left between the lamp and each dark alcove, going by way of beams
// but ignoring rock, with a meter added for each such alcove.
fn distance_left(round: Round) -> Int {
  beams = round.grove.beams
  var from_lamp = beams.map(beam => gap(round.grove.cave.lamp, beam.shape))
  for _ in beams {
    for i, one in beams {
      for j, other in beams {
        from_lamp[j] = min(from_lamp[j], from_lamp[i] + gap(one.shape, other.shape))
      }
    }
  }

  var total = 0
  for alcove, chain in shine(round.grove).alcoves {
    if chain is not none { continue }
    center = Shape([round.grove.cave.alcoves[alcove]])
    var least = gap(round.grove.cave.lamp, center)
    for i, beam in beams { least = min(least, from_lamp[i] + gap(beam.shape, center)) }
    total += 100 + least
  }

  total
}

// Any gap takes a seed to close, so even a small one counts as a meter.
fn gap(a: Shape, b: Shape) -> Int {
  if a.touches(b) { return 0 }
  100 + plan.width.partition_point(cm => {
    not a.corners.any(corner => b.is_near(corner, cm * grains_per_cm))
      and not b.corners.any(corner => a.is_near(corner, cm * grains_per_cm))
  })
}
