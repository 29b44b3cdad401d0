// How many seeds have ever been flicked in each cave. The shots can't tell a tab that has slept
// whether there's been another, since it may have been taken back.
import json { Json }
import ./merge { Keepable, merge }

pub data Flicks { by_cave: Map<Text, Int> = Map() }
pub Flicks is Json

pub Flicks is Keepable {
  fn new() -> Flicks { Flicks {} }

  fn read(text: Str) -> Flicks? { json.try_decode<Flicks>(text) }

  // Where two tabs have both flicked, the count has to be one that neither has seen.
  fn merged(base: Flicks, ours: Flicks, theirs: Flicks) -> Flicks {
    by_cave = merge(
      base.by_cave,
      ours.by_cave,
      theirs.by_cave,
      (_, our, their) => max(our else 0, their else 0) + 1,
    )
    Flicks { by_cave }
  }
}
