import ./mineral { Pocket }
import ./point { Point }
import ./samples { room, seed, sown, stretched }

fn units_in_water(grove: Grove) -> Int { grove.mineral.pockets.sum(pocket => Int(pocket.units)) }

test "a beam stops just short of whatever is in its way" {
  (y, length, obstacle) = each(
    (700, 1197, Obstacle.rock),
    (200, 495, Obstacle.rock),
    (450, 561, Obstacle.lamp),
    (300, 165, Obstacle.ring),
  )
  grove = stretched(sown(room(), [seed(102, y, 0)]))
  expect grove.beams[0].length_cm() == length
  expect grove.blocker(0, :lengthen) == obstacle
}

test "a beam stops at another, and then touches it" {
  grove = stretched(sown(room(), [seed(102, 600, 0), seed(900, 798, 270)]))
  expect grove.beams[1].length_cm() == 195 and grove.blocker(1, :lengthen) == Obstacle.beam
  expect grove.beams[1].shape.touches(grove.beams[0].shape)
}

test "a side that's against the rock stops thickening, and the other goes on" {
  var grove = stretched(sown(room(), [seed(102, 795, 0)]))
  for _ in 0..30 {
    _ = grove.grow(0, :thicken_left)
    _ = grove.grow(0, :thicken_right)
  }

  expect (grove.beams[0].build.left, grove.beams[0].build.right) == (18, 4)
}

test "a segment costs the beam's width, and a layer costs its length" {
  var grove = sown(room(), [seed(102, 600, 0)])
  start = units_in_water(grove)
  for _ in 0..18 { expect grove.grow(0, :lengthen) }
  expect units_in_water(grove) == start - 36
  expect grove.grow(0, :thicken_left) and units_in_water(grove) == start - 56
  expect grove.grow(0, :lengthen) and units_in_water(grove) == start - 59
}

test "in barren water a seed never grows" {
  grove = stretched(sown(room(0), [seed(102, 600, 0)]))
  expect grove.beams[0].length_cm() == 6 and grove.is_starved(0, :lengthen)
}

test "a beam starves in water that another has drained" {
  alone = stretched(sown(room(12), [seed(102, 620, 0)]))
  second = stretched(sown(room(12), [seed(102, 600, 0), seed(102, 620, 0)]))
  expect alone.beams[0].length_cm() == 1197
  expect second.beams[1].length_cm() < 200 and second.is_starved(1, :lengthen)
}

test "a seed can't be planted in rock, across its face or inside a beam" {
  var grove = stretched(sown(room(), [seed(102, 600, 0)]))
  expect not grove.plant(
    each(seed(640, 200, 0), seed(50, 50, 0), seed(102, 700, 180), seed(500, 600, 0))
  )
  expect grove.beams.size == 1
}

// A beam from (300, 600) to (600, 600), in water that has one rich pocket at (x, y).
fn beam_by_pocket(x: Int, y: Int) -> Grove {
  var beam = Beam(seed(300, 600, 0))
  while beam.length_cm() < 300 { beam = beam.after(:lengthen) }
  mineral = Mineral([Pocket { at: Point.cm(x, y), units: 100 }])
  Grove { cave: Cave.as_played(room()), beams: [beam], mineral, supplied: 100 + 200 }
}

test "length is paid for within 80 cm of the tip, and thickness within 80 cm of the middle line" {
  (x, y, feeds_length, feeds_thickness) = each(
    (219, 600, false, false),
    (220, 600, false, true),
    (450, 519, false, false),
    (450, 680, false, true),
    (519, 600, false, true),
    (520, 600, true, true),
    (648, 664, true, true),
    (680, 600, true, true),
    (681, 600, false, false),
  )
  step = each(Step.lengthen, Step.thicken_left, Step.thicken_right)
  var grove = beam_by_pocket(x, y)
  is_fed = if step == :lengthen { feeds_length } else { feeds_thickness }
  expect grove.is_starved(0, step) == not is_fed
  expect grove.grow(0, step) == is_fed
}
