// The game in the open cave, and what the player can do in it.
import extra/undo
import ./aim { Aim }
import ./cues { Counts, cues_between }
import ./flight { fly }
import ./light { shine }
import ./listing { Listing }
import ./round { Round }
import ./saves
import ./sound
import ./words

const first_aim = Aim { notch: 60, power: 40 }

// This is a copy, so that the round and its cave change together.
pub var open = listing.find(saves.shelf.value, saves.progress.value.cave)
pub live level = @open.level()
pub live save_key = @open.save_key()

pub var round = Round(@level.plan)
var history = undo.History<Round>.new()

// Where the sling points, as the player sees it and as the round will take it.
pub var shown_aim = first_aim
pub live played_aim = @shown_aim.shown_to_played(@level.plan)

// What Start over cleared, for as long as Undo can bring it back, and the cave's flicks until then.
data Cleared { shots: List<Aim>, flicks: Int }
var cleared: Cleared? = none

// Something to say in place of the report, until the player's next move.
var notice: Text? = none

pub live light = shine(@round.grove)

pub live preview = if @round.can_flick() { some(fly(@round.grove, @played_aim)) } else { none }

pub live message = @notice else words.report(@round, @level.tip)
pub live can_start_over = @history.can_undo()
pub live can_undo = @history.can_undo() or @cleared is not none

// Whenever the page shows every alcove lit, that score has been kept, or a better one.
tested claim if @light.is_complete() {
  saves.best.get(@save_key) is some(seeds) and seeds <= @round.shots.size
}

pub fn say(text: Str) { @notice = text }

pub fn set_shown_aim(shown_aim: Aim) {
  @shown_aim = shown_aim
  @notice = none
}

task resume { regrow(saves.shots_in(@save_key)) }

pub fn enter(label: Str) {
  // A seed that's still in flight may be a winning one.
  skip_ahead()
  show(listing.find(saves.shelf.value, label))
  save_move()
}

fn show(take cave: Listing) {
  @open = cave
  regrow(saves.shots_in(@save_key))
  set_shown_aim(first_aim)
}

// Empties the cave, and plays these shots to their end.
fn regrow(take shots: List<Aim>) {
  @round = Round(@level.plan)
  @history.clear()
  @cleared = none
  @notice = none
  for shot in shots {
    if not launch(shot) { break }
    @round.finish()
  }

  score_if_lit()
}

// Each move is also the next chance to put right whatever else is wrong in storage.
fn save_move() {
  saves.mend_shelf()
  saves.keep_shots(@open.label(), @save_key, @round.shots)
  saves.retry_unsaved()
}

// This doesn't wait for the centuries to end, since the seed may be taken back before they do.
fn score_if_lit() {
  if not @light.is_complete() { return }
  shots = copy @round.shots
  saves.keep_score(@save_key, shots.size)
  if copy @open is :carved(id, carving) and carving.is_improved_by(shots) {
    saves.shelf.change(it => it.record_win(id, carving.edition, shots))
    follow_shelf()
  }
}

pub fn flick() {
  if not @round.can_flick() { return }
  if not launch(@played_aim) {
    return say("A seed would have no room to grow there. Try another aim.")
  }

  @cleared = none
  @notice = none
  sound.wake()
  saves.count_flick(@save_key)
  save_move()
}

fn launch(shot: Aim) -> Bool {
  before = copy @round
  if not @round.flick(shot) { return false }
  @history.record(before)
  true
}

pub fn hint() {
  skip_ahead()
  if @round.is_won() { return }
  if @level.is_draft() {
    return say("A cave has no hints until its maker has won it.")
  }

  match @level.hint(@round.shots) {
    :shoot(shot) => {
      set_shown_aim(shot.played_to_shown(@level.plan))
      say("The sling is aimed for you. Press Flick to try it.")
    }
    :take_back(seeds) =>
      say("Hints follow one way through. Undo {seeds.with_noun("seed")} to rejoin it.")
  }
}

pub fn skip_ahead() {
  before = Counts(@round)
  @round.finish()
  react_since(before)
}

fn react_since(before: Counts) {
  for cue in cues_between(before, Counts(@round)) {
    if cue is :alcove(_) { score_if_lit() }
    sound.play(cue)
  }
}

pub fn undo_move() {
  if not @can_undo { return }
  if copy @cleared is some(cleared) { regrow(cleared.shots) } else { undo_seed() }
  save_move()
}

// The sling goes back to the aim of the seed that's taken back, so that it can be adjusted.
fn undo_seed() {
  last_shot = @round.shots.last() else return
  @history.undo(edit @round)
  set_shown_aim(last_shot.played_to_shown(@level.plan))
}

pub fn start_over() {
  if not @can_start_over { return }
  @cleared = Cleared { shots: @round.shots, flicks: saves.flicks_in(@save_key) }
  while @history.can_undo() { undo_seed() }
  say("The cave is cleared. Undo brings the beams back.")
  save_move()
}

task pass_time {
  run while @round.is_busy()

  var last_frame = await Window.next_frame()
  loop {
    now = await Window.next_frame()
    before = Counts(@round)

    // A hidden tab gets no frames, so a long gap counts as a short one.
    @round.advance(min(now - last_frame, 250.0) / 1000.0)
    react_since(before)
    last_frame = now
  }
}

// Each move saves this cave's shots whole, so it has to start from those that another tab saved.
pub fn follow_progress() {
  // If the save has been removed, the beams stay on the screen. Every score has gone with it,
  // though, so a win that's showing has to be scored again.
  if saves.progress.is_missing { return score_if_lit() }
  if saves.shots_in(@save_key) != @round.shots { regrow(saves.shots_in(@save_key)) }
}

// What Start over cleared can't come back once another tab has flicked a seed here.
pub fn follow_flicks() {
  if @cleared is some(cleared) and cleared.flicks != saves.flicks_in(@save_key) {
    @cleared = none
    @notice = none
  }
}

// The open cave may have a new name, par or layout, or may have been deleted.
pub fn follow_shelf() {
  now = listing.find(saves.shelf.value, @open.label())
  if now.save_key() == @save_key { @open = now } else { show(now) }
}
