import ./beam { Build }
import ./mineral { Mineral, Pocket }
import ./point { Point }
import ./samples { played, room, seed, sown }

// From (1000, 620) this sticks to the left wall, and its beam has a clear run across the room.
const long_shot = Aim { notch: 360, power: 58 }

test "a beam with room and mineral grows six meters in its six centuries" {
  round = played(Plan { ..room(), sling: (1000, 620) }, [long_shot])
  beam = round.grove.beams[0]
  expect round.years == 600 and round.fate(0) == :still_growing
  expect (beam.length_cm(), beam.width_cm()) == (606, 26)
}

test "an older beam goes on growing when the next seed has landed" {
  aims = [long_shot, Aim { notch: 0, power: 20 }]
  round = played(Plan { ..room(), sling: (1000, 620) }, aims)
  expect round.years == 1200 and round.grove.beams[0].length_cm() > 606
}

test "a beam's fate says what stopped it" {
  drop = Aim { notch: 540, power: 10 }
  expect played(room(), [drop]).fate(0) == :met(:ring)
  expect played(room(3), [drop]).fate(0) == :starved
}

test "a second seed can't be flicked until the centuries have passed" {
  var round = Round(room())
  expect round.flick(long_shot) and not round.flick(long_shot)
  while round.phase is :flying(_, _) { round.advance(0.1) }
  expect not round.flick(long_shot)
  round.finish()
  expect round.flick(long_shot) and round.shots.size == 2
}

test "the same beams grow at any frame rate" {
  seconds = each(0.001, 0.0167, 0.25, 60.0)
  var round = Round(room())
  expect round.flick(long_shot)
  while round.is_busy() { round.advance(seconds) }
  expect round == played(room(), [long_shot])
}

test "the pouch runs out after twelve seeds" {
  shots = List.filled_by(14, i => Aim { notch: i * 50, power: 30 })
  var round = played(room(0), shots[..12])
  for shot in shots[12..] { expect not round.flick(shot) }
  expect round.shots.size == 12 and round.grove.beams.size == 12 and not round.can_flick()
}

test "when there's mineral for only one of two beams, the older gets it" {
  var grove = Grove(Cave.as_played(room()), Mineral([Pocket { at: Point.cm(140, 610), units: 3 }]))
  expect grove.plant(seed(102, 600, 0)) and grove.plant(seed(102, 620, 0))
  pass_season(edit grove, 1)
  expect grove.beams.map(beam => beam.length_cm()) == [9, 6]
}

test "a beam has starved only when neither its tip nor its sides can be fed" {
  // The first has 3 units left, for a segment that costs 2 or a layer that costs 4. The others'
  // tips are 81 cm from the pocket, which has 27 or 26 units left, for a layer that costs 27.
  (units, steps, fate) =
    each((7, 2, Fate.still_growing), (77, 25, Fate.starved_at_tip), (76, 25, Fate.starved))
  var grove = Grove(Cave.as_played(room()), Mineral([Pocket { at: Point.cm(102, 600), units }]))
  expect grove.plant(seed(102, 600, 0))
  for _ in 0..steps { expect grove.grow(0, :lengthen) }
  expect Round { grove, shots: [long_shot], years: 600 }.fate(0) == fate
  expect grove.is_starved(0, :thicken_left) == (fate != :starved_at_tip)
  expect grove.grow(0, :lengthen) == (fate == :still_growing)
}

test "each season adds a segment to every beam, and every sixteenth adds a layer on each side" {
  var grove = sown(room(), List.filled_by(5, i => seed(102, 520 + 50 * i, 0)))
  for season in 1..=100 {
    pass_season(edit grove, season)
    layers = 1 + season / 16
    expect grove.beams.all(
      beam => beam.build == Build { segments: 2 + season, left: layers, right: layers }
    )
  }
}

test "a beam spends on its length first, then on its left side, and then on its right" {
  // Eight segments cost 2 each, and so does the ninth. A layer then costs 11.
  (spare, left, right) = each((10, 1, 1), (11, 2, 1), (22, 2, 2))
  var grove =
    Grove(Cave.as_played(room()), Mineral([Pocket { at: Point.cm(102, 600), units: 18 + spare }]))
  expect grove.plant(seed(102, 600, 0))
  for _ in 0..8 { expect grove.grow(0, :lengthen) }
  pass_season(edit grove, 16)
  expect grove.beams[0].build == Build { segments: 11, left, right }
}
