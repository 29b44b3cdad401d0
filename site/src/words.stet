// What the page says about a round.
import ./light { shine }
import ./round { Fate, Round }

// `tip` is what to say before the first seed.
pub fn report(round: Round, tip: Str) -> Text {
  match round.phase {
    :flying(_, _) => return "The seed is on its way…"
    :growing(_) => return "Centuries pass…"
    :aiming => {}
  }

  if round.is_won() {
    return "Every alcove is lit, after {round.shots.size.with_noun("seed")} and {round.years.with_commas()} years."
  }

  if not round.can_flick() { return "The pouch is empty. Undo a seed, or start over." }
  if round.shots.is_empty() { tip } else { newest_beam(round) }
}

pub fn against_par(seeds: Int, par: Int) -> Text {
  if seeds == par { return "On par" }
  if seeds < par { "{par - seeds} under par" } else { "{seeds - par} over par" }
}

fn newest_beam(round: Round) -> Text {
  index = round.grove.beams.size - 1
  meters = (F64(round.grove.beams[index].length_cm()) / 100.0).to_fixed(1)
  glow = if shine(round.grove).beams[index] is none {
    "No chain joins it to the lamp yet."
  } else {
    "It carries the lamp's glow."
  }

  "The beam grew {meters} m and {ending(round.fate(index))}. {glow}"
}

table ending(fate: Fate) -> Str {
  :met(:rock)     => "met the rock"
  :met(:beam)     => "met another beam"
  :met(:lamp)     => "met the lamp"
  :met(:ring)     => "met the sling"
  :starved        => "starved for want of mineral"
  :starved_at_tip => "ran out of mineral at its tip"
  :still_growing  => "may grow on after the next seed"
}
