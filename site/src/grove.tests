import ./samples { room, seed, sown, stretched }

fn units_in_water(grove: Grove) -> Int { grove.mineral.pockets.sum(pocket => Int(pocket.units)) }

test "a beam stops just short of whatever is in its way" {
  (y, length, obstacle) = each(
    (700, 1197, Obstacle.rock),
    (200, 495, Obstacle.rock),
    (450, 561, Obstacle.lamp),
    (300, 165, Obstacle.ring),
  )
  grove = stretched(sown(room(), [seed(102, y, 0)]))
  expect grove.beams[0].length_cm() == length
  expect grove.blocker(0, :lengthen) == obstacle
}

test "a beam stops at another, and then touches it" {
  grove = stretched(sown(room(), [seed(102, 600, 0), seed(900, 798, 270)]))
  expect grove.beams[1].length_cm() == 195 and grove.blocker(1, :lengthen) == Obstacle.beam
  expect grove.beams[1].shape.touches(grove.beams[0].shape)
}

test "a side that's against the rock stops thickening, and the other goes on" {
  var grove = stretched(sown(room(), [seed(102, 795, 0)]))
  for _ in 0..30 {
    _ = grove.grow(0, :thicken_left)
    _ = grove.grow(0, :thicken_right)
  }

  expect (grove.beams[0].build.left, grove.beams[0].build.right) == (18, 4)
}

test "a segment costs the beam's width, and a layer costs its length" {
  var grove = sown(room(), [seed(102, 600, 0)])
  start = units_in_water(grove)
  for _ in 0..18 { expect grove.grow(0, :lengthen) }
  expect units_in_water(grove) == start - 36
  expect grove.grow(0, :thicken_left) and units_in_water(grove) == start - 56
  expect grove.grow(0, :lengthen) and units_in_water(grove) == start - 59
}

test "in barren water a seed never grows" {
  grove = stretched(sown(room(0), [seed(102, 600, 0)]))
  expect grove.beams[0].length_cm() == 6 and grove.is_starved(0, :lengthen)
}

test "a beam starves in water that another has drained" {
  alone = stretched(sown(room(12), [seed(102, 620, 0)]))
  second = stretched(sown(room(12), [seed(102, 600, 0), seed(102, 620, 0)]))
  expect alone.beams[0].length_cm() == 1197
  expect second.beams[1].length_cm() < 200 and second.is_starved(1, :lengthen)
}

test "a seed can't be planted in rock, across its face or inside a beam" {
  var grove = stretched(sown(room(), [seed(102, 600, 0)]))
  expect not grove.plant(
    each(seed(640, 200, 0), seed(50, 50, 0), seed(102, 700, 180), seed(500, 600, 0))
  )
  expect grove.beams.size == 1
}
