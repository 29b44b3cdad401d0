// The state of play, and what the player can do to it.
import json { Json }
import page
import storage
import extra/undo
import ./aim { Aim }
import ./carving { Carving, EditionStep }
import ./caves { levels }
import ./cues { Counts, cues_between }
import ./flight { fly }
import ./keeper { keeper }
import ./light { shine }
import ./listing { Listing }
import ./merge { merge }
import ./progress { Progress }
import ./round { Round }
import ./shelf { Shelf }
import ./sound
import ./words

const first_aim = Aim { notch: 60, power: 40 }

const progress_key = "crystal-cave.progress"
const flicks_key = "crystal-cave.flicks"
const shelf_key = "crystal-cave.caves"

// Each slot is read and changed through its keeper.
live progress_slot =
  storage.slot(progress_key, Progress(), from_text: Progress.read, on.outside_change: catch_up())

live saved = keeper(
  @progress_slot,
  progress_key,
  Progress(),
  Progress.read,
  Progress.merged,
  on.outside_change: catch_up(),
)

// How many seeds have ever been flicked in each cave. The shots can't tell a tab that has slept
// whether there's been another, since it may have been taken back.
data Flicks { by_cave: Map<Text, Int> = Map() }
Flicks is Json

// Where two tabs have both flicked, the count has to be one that neither has seen.
fn Flicks.merged(base: Flicks, ours: Flicks, theirs: Flicks) -> Flicks {
  by_cave = merge(
    base.by_cave,
    ours.by_cave,
    theirs.by_cave,
    (_, our, their) => max(our else 0, their else 0) + 1,
  )
  Flicks { by_cave }
}

live flicks_slot =
  storage.slot(flicks_key, Flicks {}, on.outside_change: forget_cleared_if_flicked())

live flicks = keeper(
  @flicks_slot,
  flicks_key,
  Flicks {},
  json.try_decode<Flicks>,
  Flicks.merged,
  on.outside_change: forget_cleared_if_flicked(),
)

live shelf_slot =
  storage.slot(shelf_key, Shelf(), from_text: Shelf.read, on.outside_change: follow_shelf())

live shelf = keeper(
  @shelf_slot,
  shelf_key,
  Shelf(),
  Shelf.read,
  Shelf.merged,
  on.outside_change: follow_shelf(),
)

pub live own_caves = listing.shelved(@shelf.value)
pub live has_unsaved_caves = @shelf.value.caves != @shelf.stored.caves

// This is a copy, so that the round and its cave change together.
pub var open = listing.find(@shelf.value, @saved.value.cave)
pub live level = @open.level()
pub live save_key = @open.save_key()
pub live best = @saved.value.best

pub var round = Round(@level.plan)

// This is as the player sees it. In a mirror image, the round's shots go the other way.
pub var aim = first_aim
var history = undo.History<Round>.new()

// What Start over cleared, for as long as Undo can bring it back, and the cave's flicks until then.
data Cleared { shots: List<Aim>, flicks: Int }
var cleared: Cleared? = none

// Something to say in place of the report, until the player's next move.
var notice: Text? = none

pub live light = shine(@round.grove)

pub live preview = if @round.can_flick() {
  some(fly(@round.grove, across_mirror(@aim)))
} else {
  none
}

pub live message = @notice else words.report(@round, @level.tip)
pub live can_start_over = @history.can_undo()
pub live can_undo = @history.can_undo() or @cleared is not none

// Whenever the page shows every alcove lit, that score has been kept, or a better one.
tested claim if @light.is_complete() {
  @best.get(@save_key) is some(seeds) and seeds <= @round.shots.size
}

pub fn say(text: Str) { @notice = text }

pub fn set_aim(new_aim: Aim) {
  @aim = new_aim
  @notice = none
}

// Turns an aim that's seen into the shot that's played, or the other way about.
pub fn across_mirror(shot: Aim) -> Aim {
  if @level.plan.is_mirrored { shot.mirrored() } else { shot }
}

task resume { regrow(saved_shots()) }

pub fn enter(label: Str) {
  // A seed that's still in flight may be a winning one.
  skip_ahead()
  show(listing.find(@shelf.value, label))
  save()
}

fn show(take cave: Listing) {
  @open = cave
  regrow(saved_shots())
  set_aim(first_aim)
}

// The open cave may have a new name, par or layout, or may have been deleted.
fn follow_shelf() {
  now = listing.find(@shelf.value, @open.label())
  if now.save_key() == @save_key { @open = now } else { show(now) }
}

// Saves a draft from the workshop, in place of the cave that it was an edit of, and opens it.
pub fn keep_cave(take draft: Carving, take original: (Text, Carving)?) {
  (id, before) = original else return add_cave(draft)
  step = EditionStep(1 + Random.below(u32.max_value()))
  was = @shelf.change(it => it.revise(id, before, draft, step)) else return add_cave(draft)
  replaced = Listing.carved(id, was)
  enter(replaced.label())
  if replaced.save_key() != @save_key { forget(replaced.save_key()) }
}

pub fn mirror_cave() {
  // A seed that's still in flight may be a winning one, which sets the par.
  skip_ahead()
  image = Carving.mirror_of(@level.name, @level.plan, @level.solution)
  add_cave(image else panic("every cave that can be played is sound"))
}

fn add_cave(take carving: Carving) {
  id = page.uuid()
  @shelf.change(it => it.put(id, carving))
  enter(Listing.carved(id, carving).label())
}

pub fn receive_cave(take carving: Carving) {
  if levels.find_where(it => carving.matches(it.name, it.plan, it.solution)) is some(index) {
    return enter(Listing.original(index).label())
  }

  new_id = page.uuid()
  id = @shelf.change(it => it.receive(new_id, carving))
  enter(Listing.carved(id, carving).label())
}

pub fn has_cave(id: Str) -> Bool { @shelf.value.caves.has(id) }

pub fn delete_cave(id: Str) {
  deleted = @shelf.change(it => it.remove(id))
  follow_shelf()
  if deleted is some(carving) { forget(Listing.carved(id, carving).save_key()) }
}

fn forget(cave: Str) {
  @saved.change(progress => progress.forget(cave))
  @flicks.change(it => _ = it.by_cave.swap_remove(cave))
}

// Each move saves this cave's shots whole, so it has to start from those that another tab saved.
fn catch_up() {
  if @progress_slot.found is none { return score_if_lit() }
  if saved_shots() != @round.shots { regrow(saved_shots()) }
}

fn forget_cleared_if_flicked() {
  if @cleared is some(cleared) and cleared.flicks != flicks_here() {
    @cleared = none
    @notice = none
  }
}

// A tab that the browser has put to sleep isn't told of another's saves.
task catch_up_on_waking {
  loop {
    await Window.wait_for(["visibilitychange", "pageshow"])
    @shelf.read_again()
    @saved.read_again()
    @flicks.read_again()
  }
}

fn saved_shots() -> List<Aim> { @saved.value.shots.get(@save_key) else [] }

fn flicks_here() -> Int { @flicks.value.by_cave.get(@save_key) else 0 }

// Empties the cave, and plays these shots to their end.
fn regrow(take shots: List<Aim>) {
  @round = Round(@level.plan)
  @history.clear()
  @cleared = none
  @notice = none
  for shot in shots {
    if not launch(shot) { break }
    @round.finish()
  }

  score_if_lit()
}

fn save() {
  // The caves outlast a save that's damaged while the page is open, as the beams do.
  if @shelf_slot.is_unreadable { @shelf.change(it => it.rewrites +%= 1) }
  (label, cave, shots) = (@open.label(), copy @save_key, copy @round.shots)
  @saved.change(progress => {
    progress.cave = label
    progress.shots[cave] = shots
  })

  // There may be room by now for whatever else couldn't be saved.
  @shelf.retry()
  @flicks.retry()
  sound.retry_save()
}

// This doesn't wait for the centuries to end, since the seed may be taken back before they do.
fn score_if_lit() {
  if not @light.is_complete() { return }
  (cave, shots) = (copy @save_key, copy @round.shots)
  @saved.change(progress => progress.record_win(cave, shots.size))
  if copy @open is :carved(id, played) and played.is_improved_by(shots) {
    @shelf.change(it => it.record_win(id, played.edition, shots))
    follow_shelf()
  }
}

pub fn flick() {
  if not @round.can_flick() { return }
  if not launch(across_mirror(@aim)) {
    return say("A seed would have no room to grow there. Try another aim.")
  }

  @cleared = none
  @notice = none
  sound.wake()
  count_flick()
  save()
}

fn count_flick() {
  cave = copy @save_key
  @flicks.change(it => it.by_cave.get_or_insert(cave, 0) += 1)
}

fn launch(shot: Aim) -> Bool {
  before = copy @round
  if not @round.flick(shot) { return false }
  @history.record(before)
  true
}

pub fn hint() {
  skip_ahead()
  if @round.is_won() { return }
  if not @level.has_par() {
    return say("A cave has no hints until its maker has won it.")
  }

  match @level.hint(@round.shots) {
    :shoot(shot) => {
      set_aim(across_mirror(shot))
      say("The sling is aimed for you. Press Flick to try it.")
    }
    :take_back(seeds) =>
      say("Hints follow one way through. Undo {seeds.with_noun("seed")} to rejoin it.")
  }
}

pub fn skip_ahead() {
  before = Counts(@round)
  @round.finish()
  react_since(before)
}

fn react_since(before: Counts) {
  for cue in cues_between(before, Counts(@round)) {
    if cue is :alcove(_) { score_if_lit() }
    sound.play(cue)
  }
}

pub fn undo_move() {
  if not @can_undo { return }
  if copy @cleared is some(cleared) { regrow(cleared.shots) } else { undo_seed() }
  save()
}

// The sling goes back to the aim of the seed that's taken back, so that it can be adjusted.
fn undo_seed() {
  last_shot = @round.shots.last() else return
  @history.undo(edit @round)
  set_aim(across_mirror(last_shot))
}

pub fn start_over() {
  if not @can_start_over { return }
  @cleared = Cleared { shots: @round.shots, flicks: flicks_here() }
  while @history.can_undo() { undo_seed() }
  say("The cave is cleared. Undo brings the beams back.")
  save()
}

task pass_time {
  run while @round.is_busy()

  var last_frame = await Window.next_frame()
  loop {
    now = await Window.next_frame()
    before = Counts(@round)

    // A hidden tab gets no frames, so a long gap counts as a short one.
    @round.advance(min(now - last_frame, 250.0) / 1000.0)
    react_since(before)
    last_frame = now
  }
}
