// Putting together what two tabs have made of one save.
import json { Json }

// A value that tabs keep in storage between them.
pub trait Keepable: Json + Equal + Copy + Owned {
  // What stands in while nothing that can be read is saved.
  new() -> Self uses nothing
  read(text: Str) -> Self? uses nothing

  // `ours` has changes to `base` that couldn't be saved, and another tab has saved `theirs` since.
  merged(base: Self, ours: Self, theirs: Self) -> Self uses nothing
}

// `base` is what both started from. What only one of them has added, changed or removed is as that
// one has it, and `settle` decides the rest. The order is ours, and then whatever only theirs has.
pub fn merge<V: Equal + Copy + Owned>(
  base: Map<Text, V>,
  ours: Map<Text, V>,
  theirs: Map<Text, V>,
  settle: pure fn(V?, V?, V?) -> V?,
) -> Map<Text, V> {
  claim every key: Text {
    result.get(key)
      == if ours.has(key) or theirs.has(key) {
        pick(base.get(key), ours.get(key), theirs.get(key), settle)
      } else {
        none
      }
  }

  var merged = Map<Text, V>()
  keys = ours.keys() + theirs.keys()
  for at, key in keys {
    invariant every it: Text {
      merged.get(it)
        == if keys[..at].has(it) {
          pick(base.get(it), ours.get(it), theirs.get(it), settle)
        } else {
          none
        }
    }

    if pick(base.get(key), ours.get(key), theirs.get(key), settle) is some(value) {
      merged[key] = value
    }
  }

  merged
}

fn pick<V: Equal + Copy + Owned>(
  base: V?,
  ours: V?,
  theirs: V?,
  settle: pure fn(V?, V?, V?) -> V?,
) -> V? {
  if ours == base { theirs } else if theirs == base { ours } else { settle(base, ours, theirs) }
}
