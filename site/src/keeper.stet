// Holding on to what a storage slot couldn't save, until there's room.
import storage
import ./merge { Keepable }

// `ours` is what this tab has made of `base`, which is what was last seen in storage.
data Unsaved<T> { base: T, ours: T }

// A slot whose save has failed stops hearing other tabs, and never saves again if one of them has.
// This stands in front of it, and merges in their saves. The caller makes the slot, since Stet only
// checks a saved type whose key is a constant.
pub helper keeper<T: Keepable>(slot: storage.slot<T>, key: Str, on.outside_change) {
  // This saves nothing, since every tab hears at the same moment and storage has no lock.
  live other_tabs = storage.watch(key, on.outside_change: if take_in() { on.outside_change() })
  var unsaved: Unsaved<T>? = none

  pub live value: T = @unsaved?.ours else slot.value

  // What a reload would find.
  pub live stored: T = @unsaved?.base else if slot.is_unreadable { T.new() } else { slot.value }

  // The slot has only its default, as when the save has been removed.
  pub live is_missing = slot.found is none
  pub live is_unreadable = slot.is_unreadable

  pub fn change<R: Owned>(make_change: pure fn(edit T) -> R) -> R {
    if @unsaved is none {
      answer = slot.change(make_change)
      if slot.has_failed {
        @unsaved = Unsaved { base: read() else T.new(), ours: slot.value }
      }

      return answer
    }

    has_news = take_in()
    var ours = copy @value
    answer = make_change(edit ours)
    slot.set(ours)
    @unsaved = if slot.has_failed { Unsaved { base: @stored, ours } } else { none }
    if has_news { on.outside_change() }
    answer
  }

  pub fn retry() {
    if @unsaved is not none {
      change(_ => {})
    }
  }

  pub fn read_again() {
    slot.read_again()
    if take_in() { on.outside_change() }
  }

  fn read() -> T? { T.read(try Storage.get(:local, key)) }

  // Returns whether there was anything new. A save that's gone or damaged takes nothing with it.
  fn take_in() -> Bool {
    held = copy @unsaved else return false
    theirs = read() else {
      @unsaved = Unsaved { ..held, base: T.new() }
      return false
    }

    if theirs == held.base { return false }
    @unsaved = Unsaved { base: theirs, ours: T.merged(held.base, held.ours, theirs) }
    true
  }
}
