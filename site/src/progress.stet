// What's kept from one visit to the next. listing.stet says what each cave is known by.
import json { Json }
import ./aim { Aim }
import ./merge { Keepable, merge }
import ./round { seeds_in_pouch }

pub type Progress {
  // The cave that was open last.
  pub cave: Text = "",
  // The shots that stand in each cave, as played. Playing them again grows the same beams.
  pub shots: Map<Text, List<Aim>> = Map(),
  // The fewest seeds that each cave has been lit with.
  pub readonly best: Map<Text, Int> = Map(),
}
  // Every score is one that a round could earn.
  claim every _, seeds in @best { 1 <= seeds <= 12 }

pub Progress is Json

pub fn Progress.record_win(edit self, cave: Str, seeds: Int) {
  require 1 <= seeds <= seeds_in_pouch
  claim @best.get(cave) == min(seeds, (old @best).get(cave) else seeds)

  // A win in one cave does nothing for another.
  claim every name: Text { name == cave or @best.get(name) == (old @best).get(name) }

  // No best score is ever lost, or made worse.
  claim every name, before in old @best { @best.get(name) is some(now) and now <= before }

  @best[cave] = min(seeds, @best.get(cave) else seeds)
}

// This is for a cave that has been deleted, or whose layout has been replaced.
pub fn Progress.forget(edit self, cave: Str) {
  claim not @best.has(cave) and not @shots.has(cave)
  claim every name: Text {
    name == cave
      or (@best.get(name) == (old @best).get(name) and @shots.get(name) == (old @shots).get(name))
  }

  _ = @shots.swap_remove(cave)
  _ = @best.swap_remove(cave)
}

pub Progress is Keepable {
  fn new() -> Progress { Progress {} }

  // Reads a save. Whatever is damaged in it is left out, and the rest is kept.
  fn read(text: Str) -> Progress? {
    json.decode_saved<Progress>(text) catch _ { return salvage(text) }
  }

  fn merged(base: Progress, ours: Progress, theirs: Progress) -> Progress {
    // A score that either tab has earned since is kept, or a better one.
    claim every cave, seeds in ours.best {
      base.best.get(cave) == seeds or (result.best.get(cave) is some(kept) and kept <= seeds)
    }

    claim every cave, seeds in theirs.best {
      base.best.get(cave) == seeds or (result.best.get(cave) is some(kept) and kept <= seeds)
    }

    // So are the beams that ours has grown, and theirs wherever ours hasn't played.
    claim every cave, shots in ours.shots {
      shots == (base.shots.get(cave) else []) or result.shots.get(cave) == shots
    }

    claim every cave, shots in theirs.shots {
      shots == (base.shots.get(cave) else [])
        or (ours.shots.get(cave) is some(our) and our != (base.shots.get(cave) else []))
        or result.shots.get(cave) == shots
    }

    Progress {
      cave: if ours.cave == base.cave { theirs.cave } else { ours.cave },
      shots: merge(base.shots, ours.shots, theirs.shots, settle_shots),
      best: merge(base.best, ours.best, theirs.best, (_, our, their) => better(our, their)),
    }
  }
}

fn salvage(text: Str) -> Progress? {
  save = json.parse(text) catch _ { return none }
  var progress = Progress { cave: save.at("cave").as_text() else "" }
  if save.at("shots").as_object() is some(caves) {
    for cave in caves { progress.shots[cave.name] = read_shots(cave.value) }
  }

  if save.at("best").as_object() is some(caves) {
    for cave in caves {
      if cave.value.as_int() is some(seeds) and 1 <= seeds <= seeds_in_pouch {
        progress.record_win(cave.name, seeds)
      }
    }
  }

  progress
}

// The shots after a damaged one go too, since they were aimed in a cave that had its beam.
pub fn read_shots(saved: json.Node) -> List<Aim> {
  var shots = List<Aim>()
  for shot in saved.as_list() else return shots {
    shots.push(shot.decode<Aim>() catch _ { break })
  }

  shots
}

// Beams that are on this tab's screen stay there. Opening a cave saves its shots, even if there are
// none, but that isn't playing in it.
fn settle_shots(base: List<Aim>?, ours: List<Aim>?, theirs: List<Aim>?) -> List<Aim>? {
  if ours is some(shots) and shots != (base else []) { ours } else { theirs }
}

fn better(one: Int?, other: Int?) -> Int? {
  if one is some(a) and other is some(b) { min(a, b) } else { one else other }
}

pub const most_stars = 3

pub fn stars(seeds: Int, par: Int) -> Int {
  claim 1 <= result <= most_stars
  claim (result == 3) == (seeds <= par) and (result == 1) == (seeds > par + 2)

  if seeds <= par { 3 } else if seeds <= par + 2 { 2 } else { 1 }
}
