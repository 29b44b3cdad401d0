// Holding on to what a storage slot couldn't save, until there's room.
import json { Json }
import storage

// `ours` is what this tab has made of `base`, which is what was last seen in storage.
data Unsaved<T> { base: T, ours: T }

// A slot whose save has failed stops hearing other tabs, and never saves again if one of them has.
// This stands in front of it, and takes in their saves by `merge(base, ours, theirs)`. The caller
// makes the slot, since Stet only checks a saved type whose key is a constant.
pub helper keeper<T: Json + Equal + Copy + Owned>(
  slot: storage.slot<T>,
  key: Str,
  default: T,
  from_text: fn(Str) -> T?,
  merge: fn(T, T, T) -> T,
  on.outside_change,
) {
  // This saves nothing, since every tab hears at the same moment and storage has no lock.
  live other_tabs = storage.watch(key, on.outside_change: if take_in() { on.outside_change() })
  var unsaved: Unsaved<T>? = none

  pub live value: T = @unsaved?.ours else slot.value

  // What a reload would find.
  pub live stored: T = @unsaved?.base else if slot.is_unreadable { default } else { slot.value }

  pub fn change<R: Owned>(make_change: pure fn(edit T) -> R) -> R {
    if @unsaved is none {
      answer = slot.change(make_change)
      if slot.has_failed {
        @unsaved = Unsaved { base: read() else default, ours: slot.value }
      }

      return answer
    }

    has_news = take_in()
    var ours = copy @value
    answer = make_change(edit ours)
    slot.set(ours)
    @unsaved = if slot.has_failed { Unsaved { base: @stored, ours } } else { none }
    if has_news { on.outside_change() }
    answer
  }

  pub fn retry() {
    if @unsaved is not none {
      change(_ => {})
    }
  }

  pub fn read_again() {
    slot.read_again()
    if take_in() { on.outside_change() }
  }

  fn read() -> T? { from_text(try Storage.get(:local, key)) }

  // Returns whether there was anything new. A save that's gone or damaged takes nothing with it.
  fn take_in() -> Bool {
    held = copy @unsaved else return false
    theirs = read() else {
      @unsaved = Unsaved { ..held, base: default }
      return false
    }

    if theirs == held.base { return false }
    @unsaved = Unsaved { base: theirs, ours: merge(held.base, held.ours, theirs) }
    true
  }
}
