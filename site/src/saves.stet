// All that's kept in the browser. The only calls to play.stet tell it of another tab's save.
import storage
import ./aim { Aim }
import ./flicks { Flicks }
import ./keeper { keeper }
import ./play
import ./progress { Progress }
import ./shelf { Shelf }

const progress_key = "crystal-cave.progress"
const flicks_key = "crystal-cave.flicks"
const shelf_key = "crystal-cave.caves"

// These three slots are only used by their keepers. A slot hears of other tabs' saves until one of
// its own fails, and its keeper hears of them from then on.
live progress_slot = storage.slot(
  progress_key,
  Progress(),
  from_text: Progress.read,
  on.outside_change: play.follow_progress(),
)

live flicks_slot = storage.slot(
  flicks_key,
  Flicks(),
  from_text: Flicks.read,
  on.outside_change: play.follow_flicks(),
)

live shelf_slot =
  storage.slot(shelf_key, Shelf(), from_text: Shelf.read, on.outside_change: play.follow_shelf())

pub live progress = keeper(@progress_slot, progress_key, on.outside_change: play.follow_progress())
live flicks = keeper(@flicks_slot, flicks_key, on.outside_change: play.follow_flicks())
pub live shelf = keeper(@shelf_slot, shelf_key, on.outside_change: play.follow_shelf())

// This needs no keeper, since there's nothing to merge.
live muting = storage.slot("crystal-cave.muted", false)

pub live is_muted = @muting.value
pub live best = @progress.value.best
pub live has_unsaved_caves = @shelf.value.caves != @shelf.stored.caves

pub fn toggle_mute() { @muting.set(not @is_muted) }

// From here on, `cave` is a Listing's save key.
pub fn shots_in(cave: Str) -> List<Aim> { @progress.value.shots.get(cave) else [] }

pub fn flicks_in(cave: Str) -> Int { @flicks.value.by_cave.get(cave) else 0 }

// `label` is the cave for the next visit to open.
pub fn keep_shots(take label: Text, take cave: Text, take shots: List<Aim>) {
  @progress.change(it => {
    it.cave = label
    it.shots[cave] = shots
  })
}

pub fn keep_score(take cave: Text, seeds: Int) {
  @progress.change(it => it.record_win(cave, seeds))
}

pub fn count_flick(take cave: Text) { @flicks.change(it => it.by_cave.get_or_insert(cave, 0) += 1) }

pub fn forget(cave: Str) {
  @progress.change(it => it.forget(cave))
  @flicks.change(it => _ = it.by_cave.swap_remove(cave))
}

// The page still has the caves if their save is damaged while it's open. Only a value that has
// changed is saved, so this makes a change that means nothing.
pub fn mend_shelf() {
  if @shelf.is_unreadable { @shelf.change(it => it.rewrites +%= 1) }
}

// There may be room by now for what couldn't be saved. keep_shots does that for the progress.
pub fn retry_unsaved() {
  @shelf.retry()
  @flicks.retry()
  if @muting.has_failed { @muting.set(@is_muted) }
}

// A tab that the browser has put to sleep isn't told of another's saves.
task catch_up_on_waking {
  loop {
    await Window.wait_for(["visibilitychange", "pageshow"])
    @shelf.read_again()
    @progress.read_again()
    @flicks.read_again()
  }
}
