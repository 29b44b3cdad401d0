// Which beams and alcoves the lamp's glow reaches.
import ./beam { enters_by_its_outline }
import ./cave { alcove_radius }
import ./grove { Grove }
import ./shape {
  are_touching, keeps_touching, share_no_spot, touches_itself, touching_goes_both_ways,
}
import ./spot { Spot }

part proofs/light

// The places of some beams in their grove's list, starting from the lamp.
pub type Chain = List<Int>

// For each beam and each alcove, a chain that joins it to the lamp, or none if it's dark.
pub data Light { beams: List<Chain?>, alcoves: List<Chain?> }

pub fn Light.lit_count(self) -> Int { @alcoves.count(chain => chain is not none) }

pub fn Light.is_complete(self) -> Bool {
  claim result == every chain in @alcoves { chain is not none }

  @lit_count() == @alcoves.size
}

// The first beam touches the lamp, each touches the next, and the last one is `end`.
spec fn is_chain_to(grove: Grove, chain: [Int], end: Int) -> Bool {
  chain.size > 0
    and chain[chain.size - 1] == end
    and (every link in chain { 0 <= link < grove.beams.size })
    and are_touching(grove.beams[chain[0]].shape, grove.cave.lamp)
    and every k in 1..chain.size {
      are_touching(grove.beams[chain[k - 1]].shape, grove.beams[chain[k]].shape)
    }
}

spec fn joins_alcove(grove: Grove, chain: [Int], alcove: Int) -> Bool {
  chain.size > 0
    and is_chain_to(grove, chain, chain[chain.size - 1])
    and grove.beams[chain[chain.size - 1]].enters_ring(grove.cave.alcoves[alcove])
}

pub spec fn is_lit(grove: Grove, alcove: Int) -> Bool {
  0 <= alcove < grove.cave.alcoves.size and any chain: Chain { joins_alcove(grove, chain, alcove) }
}

pub fn shine(grove: Grove) -> Light {
  claim terminates

  // An alcove lights exactly when a chain of touching beams joins it to the lamp.
  claim result.alcoves.size == grove.cave.alcoves.size
  claim every alcove, found in result.alcoves {
    match found {
      some(chain) => joins_alcove(grove, chain, alcove)
      none => every chain: Chain { not joins_alcove(grove, chain, alcove) }
    }
  }

  claim every alcove, found in result.alcoves { (found is not none) == is_lit(grove, alcove) }

  // The same goes for a beam.
  claim result.beams.size == grove.beams.size and are_right(grove, result.beams)

  beams = light_beams(grove)
  Light {
    alcoves: List.filled_by(grove.cave.alcoves.size, i => light_alcove(grove, beams, i)),
    beams,
  }
}

// What's lit stays lit. Every change to a Grove or a Round makes a later grove.
pub proof fn stays_lit(before: Grove, now: Grove) {
  require now.is_later_than(before)
  claim every alcove: Int {
    if is_lit(before, alcove) { is_lit(now, alcove) }
  }

  claim every chain: Chain {
    every end: Int {
      if is_chain_to(before, chain, end) { is_chain_to(now, chain, end) }
    }
  }

  prove every chain: Chain {
    every end: Int {
      if is_chain_to(before, chain, end) { is_chain_to(now, chain, end) }
    }
  } by {
    chain_holds(before, now, chain, end)
  }

  prove every alcove in 0..before.cave.alcoves.size {
    every chain: Chain {
      if joins_alcove(before, chain, alcove) { joins_alcove(now, chain, alcove) }
    }
  } by {
    prove now.beams[chain[chain.size - 1]].shape.covers(before.beams[chain[chain.size - 1]].shape)
  }
}

spec fn are_right(grove: Grove, chains: [Chain?]) -> Bool {
  every end, found in chains {
    match found {
      some(chain) => is_chain_to(grove, chain, end)
      none => every chain: Chain { not is_chain_to(grove, chain, end) }
    }
  }
}

fn light_beams(grove: Grove) -> List<Chain?> {
  claim result.size == grove.beams.size and are_right(grove, result)

  var chains = List<Chain?>.filled_by(grove.beams.size, i => {
    if grove.beams[i].shape.touches(grove.cave.lamp) { some([i]) } else { none }
  })

  while next_link(grove, chains) is some((lit, dark)) {
    decreases chains.count(found => found is none)
    invariant chains.size == grove.beams.size

    // Each chain so far is a real one, and each beam that touches the lamp has one.
    invariant are_real(grove, chains) and cover_the_lamp(grove, chains)

    chain = chains[lit] else panic("a link starts at a lit beam")
    proof extends(grove, chain, lit, dark)
    chains[dark] = chain + [dark]
  }

  proof are_all_found(grove, chains)
  chains
}

// Finds a lit beam that touches a dark one.
fn next_link(grove: Grove, chains: [Chain?]) -> (Int, Int)? {
  require chains.size == grove.beams.size
  claim match result {
    some((lit, dark)) =>
      0 <= lit < chains.size and 0 <= dark < chains.size and is_link(grove, chains, lit, dark)
    none => is_settled(grove, chains)
  }

  for lit, from in grove.beams {
    if chains[lit] is none { continue }
    for dark, to in grove.beams {
      if chains[dark] is none and from.shape.touches(to.shape) { return (lit, dark) }
    }
  }

  none
}

fn light_alcove(grove: Grove, chains: [Chain?], alcove: Int) -> Chain? {
  require chains.size == grove.beams.size and 0 <= alcove < grove.cave.alcoves.size
  spec middle = grove.cave.alcoves[alcove]
  claim match result {
    some(_) => any i, beam in grove.beams { chains[i] == result and beam.enters_ring(middle) }
    none => every i, beam in grove.beams { chains[i] is none or not beam.enters_ring(middle) }
  }

  for i, beam in grove.beams {
    proof enters_by_its_outline(beam, middle)
    if chains[i] is not none and beam.shape.is_near(grove.cave.alcoves[alcove], alcove_radius) {
      return chains[i]
    }
  }

  none
}
