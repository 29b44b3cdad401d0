// What's kept from one visit to the next. Each cave is known by its name.
import json { Json }
import ./aim { Aim }

pub data Progress {
  // The cave that was open last.
  cave: Text = "",
  // The shots that stand in each cave. Playing them again grows the same beams.
  shots: Map<Text, List<Aim>> = Map(),
  // The fewest seeds that each cave has been lit with.
  best: Map<Text, Int> = Map(),
}

pub Progress is Json

pub fn Progress.record_win(edit self, cave: Str, seeds: Int) {
  claim @best.get(cave) == min(seeds, (old @best).get(cave) else seeds)

  // No best score is ever lost, or made worse.
  claim every name, before in old @best { @best.get(name) is some(now) and now <= before }

  @best[cave] = min(seeds, @best.get(cave) else seeds)
}

pub const most_stars = 3

pub fn stars(seeds: Int, par: Int) -> Int {
  if seeds <= par { 3 } else if seeds <= par + 2 { 2 } else { 1 }
}
