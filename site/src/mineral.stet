// The mineral that's dissolved in the water, in whole units.
import ./point { Point, Segment, grains_per_cm }

// How far from itself a beam can draw mineral.
pub const reach = 80 * grains_per_cm

pub data Pocket { at: Point, units: Size }

pub type Mineral { pub readonly pockets: List<Pocket> }

pub fn Mineral.new(take pockets: List<Pocket>) -> Mineral { Mineral { pockets } }

pub spec fn Mineral.total(self) -> Int { @pockets.sum(pocket => Int(pocket.units)) }

// What each pocket can give to growth along `site`.
fn Mineral.offers(self, site: Segment) -> List<Int> {
  claim result.size == @pockets.size
  claim every i, pocket in @pockets {
    result[i] == if site.is_near(pocket.at, reach) { Int(pocket.units) } else { 0 }
  }

  @pockets.map(pocket => if site.is_near(pocket.at, reach) { Int(pocket.units) } else { 0 })
}

// The units that are within reach of `site`.
pub fn Mineral.supply(self, site: Segment) -> Int { @offers(site).sum() }

// Takes `cost` units from around `site`, if there are that many, and otherwise takes none.
pub fn Mineral.spend(edit self, site: Segment, cost: Size) -> Bool {
  claim result == (cost <= (old self).supply(site))
  claim if result { @total() == (old self).total() - cost } else { identical(self, old self) }

  // No pocket moves or gains, and those that are out of reach lose nothing.
  claim @pockets.size == old @pockets.size
  claim every i, before in old @pockets {
    @pockets[i].at == before.at
      and @pockets[i].units <= before.units
      and (site.is_near(before.at, reach) or @pockets[i].units == before.units)
  }

  offers = @offers(site)
  var supply = offers.sum(), owed: Int = cost
  if supply < owed { return false }

  // Each pocket gives in proportion to what it has, and leaves the rest of the debt to later ones.
  for i, offer in offers {
    invariant 0 <= owed <= supply and supply == offers[i..].sum()
    invariant @total() == (old self).total() - cost + owed
    invariant @pockets.size == offers.size
    invariant every j, before in old @pockets {
      @pockets[j].at == before.at
        and before.units - (if j < i { offers[j] } else { 0 }) <= @pockets[j].units <= before.units
    }

    if offer == 0 { continue }
    given = share(owed, offer, supply)
    @pockets[i].units -= given
    owed -= given
    supply -= offer
  }

  true
}

// A pocket's part of a debt. It never leaves more owing than the other pockets have.
fn share(owed: Int, offer: Int, supply: Int) -> Int {
  require 0 <= owed <= supply and 0 < offer <= supply
  claim 0 <= result <= min(offer, owed) and owed - result <= supply - offer

  owed * offer / supply
}
