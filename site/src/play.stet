// The state of play, and what the player can do to it.
import extra/undo
import ./aim { Aim }
import ./caves { levels }
import ./cues { Counts, cues_between }
import ./flight { fly }
import ./light { shine }
import ./round { Round }
import ./sound
import ./words

const first_aim = Aim { notch: 60, power: 40 }

pub live level = levels[0]
pub var round = Round(@level.plan)
pub var aim = first_aim
var history = undo.History<Round>.new()

// Something to say in place of the report, until the player's next move.
var notice: Text? = none

pub live light = shine(@round.grove)
pub live preview = if @round.can_flick() { some(fly(@round.grove, @aim)) } else { none }
pub live message = @notice else words.report(@round, @level.tip)
pub live can_undo = @history.can_undo()

pub fn say(text: Str) { @notice = text }

pub fn set_aim(new_aim: Aim) {
  @aim = new_aim
  @notice = none
}

pub fn flick() {
  if not @round.can_flick() { return }
  before = copy @round
  if not @round.flick(@aim) {
    return say("A seed would have no room to grow there. Try another aim.")
  }

  @history.record(before)
  sound.wake()
  @notice = none
}

pub fn skip_ahead() {
  before = Counts(@round)
  @round.finish()
  announce_since(before)
}

fn announce_since(before: Counts) {
  for cue in cues_between(before, Counts(@round)) { sound.play(cue) }
}

// The sling goes back to the aim of the seed that's taken back, so that it can be adjusted.
pub fn undo_seed() {
  last_shot = @round.shots.last() else return
  @history.undo(edit @round)
  set_aim(last_shot)
}

pub fn start_over() {
  while @history.can_undo() { undo_seed() }
}

task pass_time {
  run while @round.is_busy()

  var last_frame = await Window.next_frame()
  loop {
    now = await Window.next_frame()
    before = Counts(@round)

    // A hidden tab gets no frames, so a long gap counts as a short one.
    @round.advance(min(now - last_frame, 250.0) / 1000.0)
    announce_since(before)
    last_frame = now
  }
}
