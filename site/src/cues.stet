// The moments in a round that the page reacts to, as with a sound.
import ./light { shine }
import ./round { Round }

pub type Cue = rebound | stick | century(Int) | glow | alcove(Int) | victory

// What has happened so far, in counts that are cheap to keep and compare.
pub data Counts {
  rebounds: Int,
  beams: Int,
  centuries: Int,
  lit_beams: Int,
  lit_alcoves: Int,
  is_won: Bool,
}

pub fn Counts.new(round: Round) -> Counts {
  light = shine(round.grove)
  Counts {
    rebounds: match round.phase {
      :flying(flight, step) => flight.rebounds.count(rebound => rebound <= step)
      else => 0
    },
    beams: round.grove.beams.size,
    centuries: round.years / 100,
    lit_beams: light.beams.count(chain => chain is not none),
    lit_alcoves: light.lit_count(),
    is_won: round.is_won(),
  }
}

pub fn cues_between(before: Counts, after: Counts) -> List<Cue> {
  var cues = List<Cue>()
  if after.rebounds > before.rebounds { cues.push(:rebound) }
  if after.beams > before.beams { cues.push(:stick) }
  if after.centuries > before.centuries { cues.push(:century(after.centuries)) }
  if after.lit_beams > before.lit_beams { cues.push(:glow) }
  if after.lit_alcoves > before.lit_alcoves { cues.push(:alcove(after.lit_alcoves)) }
  if after.is_won and not before.is_won { cues.push(:victory) }
  cues
}
