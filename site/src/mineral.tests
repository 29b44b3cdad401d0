const origin = Segment { from: Point.cm(0, 0), to: Point.cm(0, 0) }

// Each pocket is given as its distance from the origin and its units.
fn water(pockets: [(Int, Size)]) -> Mineral {
  Mineral(pockets.map(((x, units)) => Pocket { at: Point.cm(x, 0), units }))
}

fn units(mineral: Mineral) -> List<Int> { mineral.pockets.map(pocket => Int(pocket.units)) }

test "the richest pocket in reach gives first, until they're level" {
  var mineral = water([(0, 30), (80, 10), (81, 50)])
  expect mineral.spend(origin, 24)
  expect units(mineral) == [8, 8, 50]
}

test "a cost that doesn't divide evenly is still paid in whole units" {
  var mineral = water([(0, 5), (10, 5), (20, 5)])
  expect mineral.spend(origin, 4)
  expect units(mineral) == [3, 4, 4]
}

test "the last unit can be spent, and then nothing more" {
  var mineral = water([(0, 2), (40, 1), (500, 99)])
  expect not mineral.spend(origin, 4) and units(mineral) == [2, 1, 99]
  expect mineral.spend(origin, 3) and units(mineral) == [0, 0, 99]
  expect not mineral.spend(origin, 1)
}

test "a long site reaches the pockets all along it" {
  mineral = water([(0, 1), (300, 2), (680, 4), (681, 8)])
  expect mineral.supply(Segment { from: Point.cm(0, 0), to: Point.cm(600, 0) }) == 7
}
