// Why spreading the glow one link at a time finds a chain for every beam that has one.
part of light

spec fn are_real(grove: Grove, chains: [Chain?]) -> Bool {
  every end, found in chains {
    if found is some(chain) { is_chain_to(grove, chain, end) }
  }
}

spec fn cover_the_lamp(grove: Grove, chains: [Chain?]) -> Bool {
  every i, beam in grove.beams {
    if are_touching(beam.shape, grove.cave.lamp) { chains.get(i) is some(some(_)) }
  }
}

spec fn is_link(grove: Grove, chains: [Chain?], lit: Int, dark: Int) -> Bool {
  require chains.size == grove.beams.size and 0 <= lit < chains.size and 0 <= dark < chains.size

  chains[lit] is not none
    and chains[dark] is none
    and are_touching(grove.beams[lit].shape, grove.beams[dark].shape)
}

spec fn is_settled(grove: Grove, chains: [Chain?]) -> Bool {
  require chains.size == grove.beams.size

  every lit in 0..chains.size {
    every dark in 0..chains.size { not is_link(grove, chains, lit, dark) }
  }
}

proof fn extends(grove: Grove, chain: [Int], end: Int, next: Int) {
  require is_chain_to(grove, chain, end) and 0 <= next < grove.beams.size
  require are_touching(grove.beams[end].shape, grove.beams[next].shape)
  claim is_chain_to(grove, chain + [next], next)
}

// Each link of a chain is lit because the one before it is.
proof fn lights_its_end(grove: Grove, chains: [Chain?], chain: [Int], end: Int) {
  require chains.size == grove.beams.size and cover_the_lamp(grove, chains)
  require is_settled(grove, chains) and is_chain_to(grove, chain, end)
  claim chains[end] is not none

  prove every k in 0..chain.size { chains[chain[k]] is not none }
}

proof fn are_all_found(grove: Grove, chains: [Chain?]) {
  require chains.size == grove.beams.size and cover_the_lamp(grove, chains)
  require is_settled(grove, chains) and are_real(grove, chains)
  claim are_right(grove, chains)

  prove every end in 0..chains.size {
    every chain: Chain {
      if is_chain_to(grove, chain, end) { chains[end] is not none }
    }
  } by {
    lights_its_end(grove, chains, chain, end)
  }
}

proof fn chain_holds(before: Grove, now: Grove, chain: [Int], end: Int) {
  require now.is_later_than(before) and is_chain_to(before, chain, end)
  claim is_chain_to(now, chain, end)

  first = now.beams[chain[0]].shape
  prove every spot: Spot { not (first.holds(spot) and now.cave.lamp.holds(spot)) } by {
    share_no_spot(first, now.cave.lamp, spot)
  }

  keeps_touching(before.beams[chain[0]].shape, first, now.cave.lamp)
  prove every k in 1..chain.size {
    are_touching(now.beams[chain[k - 1]].shape, now.beams[chain[k]].shape)
  } by {
    link_holds(before, now, chain[k - 1], chain[k])
  }
}

proof fn link_holds(before: Grove, now: Grove, i: Int, j: Int) {
  require now.is_later_than(before) and 0 <= i < before.beams.size and 0 <= j < before.beams.size
  require are_touching(before.beams[i].shape, before.beams[j].shape)
  claim are_touching(now.beams[i].shape, now.beams[j].shape)

  (one, other) = (now.beams[i].shape, now.beams[j].shape)
  touches_itself(one)
  if i == j { return }
  prove every spot: Spot { not (one.holds(spot) and other.holds(spot)) } by {
    share_no_spot(one, other, spot)
  }

  prove one.covers(before.beams[i].shape) and other.covers(before.beams[j].shape)

  // It's as if one beam grew first,
  keeps_touching(before.beams[i].shape, one, before.beams[j].shape)
  touching_goes_both_ways(one, before.beams[j].shape)

  // and then the other.
  keeps_touching(before.beams[j].shape, other, one)
}
