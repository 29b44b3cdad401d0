// The mineral that's dissolved in the water, in whole units.
import ./point { Point, Segment, grains_per_cm }

// How far from itself a beam can draw mineral.
pub const reach = 80 * grains_per_cm

pub data Pocket { at: Point, units: Size }

pub type Mineral { pub readonly pockets: List<Pocket> }

pub fn Mineral.new(take pockets: List<Pocket>) -> Mineral { Mineral { pockets } }

pub spec fn Mineral.total(self) -> Int { @pockets.sum(pocket => Int(pocket.units)) }

// What each pocket can give to growth along `site`.
fn Mineral.offers(self, site: Segment) -> List<Int> {
  claim result.size == @pockets.size
  claim every i, pocket in @pockets {
    result[i] == if site.is_near(pocket.at, reach) { Int(pocket.units) } else { 0 }
  }

  @pockets.map(pocket => if site.is_near(pocket.at, reach) { Int(pocket.units) } else { 0 })
}

// The units that are within reach of `site`.
pub fn Mineral.supply(self, site: Segment) -> Int {
  claim result == @units_near(site)

  @offers(site).sum()
}

pub spec fn Mineral.units_near(self, site: Segment) -> Int {
  opaque

  @pockets.sum(pocket => if is_in_reach(pocket.at, site) { Int(pocket.units) } else { 0 })
}

spec fn is_in_reach(place: Point, site: Segment) -> Bool { site.is_near(place, 80 * grains_per_cm) }

// No pocket has moved or gained, and those that are out of reach of `site` have lost nothing.
pub spec fn Mineral.is_drawn_from(self, before: Mineral, site: Segment) -> Bool {
  @pockets.size == before.pockets.size and every i, was in before.pockets {
    @pockets[i].at == was.at
      and @pockets[i].units <= was.units
      and (is_in_reach(was.at, site) or @pockets[i].units == was.units)
  }
}

// Takes `cost` units from around `site`, if there are that many, and otherwise takes none.
pub fn Mineral.spend(edit self, site: Segment, cost: Size) -> Bool {
  claim result == (cost <= (old self).units_near(site))
  claim if result { @total() == (old self).total() - cost } else { identical(self, old self) }
  claim @is_drawn_from(old self, site)
  claim every other: Segment { @units_near(other) <= (old self).units_near(other) }

  var offers = @offers(site)
  if offers.sum() < cost { return false }

  // Each unit comes from the richest pocket in reach, so the water thins out evenly.
  for paid in 0..cost {
    // The water is down by just what has been paid so far.
    invariant @total() == (old self).total() - paid and @is_drawn_from(old self, site)
    invariant offers.size == @pockets.size and offers.sum() >= cost - paid
    invariant every i, pocket in @pockets {
      offers[i] == if site.is_near(pocket.at, reach) { Int(pocket.units) } else { 0 }
    }

    richest = position_of_largest(offers)
    offers[richest] -= 1
    @pockets[richest].units -= 1
  }

  true
}

fn position_of_largest(amounts: [Int]) -> Size {
  require amounts.size > 0
  claim result < amounts.size and every amount in amounts { amount <= amounts[result] }

  var largest: Size = 0
  for i, amount in amounts {
    if amount > amounts[largest] { largest = i }
  }

  largest
}
