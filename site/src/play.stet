// The state of play, and what the player can do to it.
import ./aim { Aim }
import ./caves { levels }
import ./flight { fly }
import ./light { shine }
import ./round { Round }

const first_aim = Aim { notch: 60, power: 40 }

pub var round = Round(levels[0].plan)
pub var aim = first_aim

pub live light = shine(@round.grove)
pub live preview = if @round.can_flick() { some(fly(@round.grove, @aim)) } else { none }

pub fn set_aim(new_aim: Aim) { @aim = new_aim }

pub fn flick() { _ = @round.flick(@aim) }

pub fn skip_ahead() { @round.finish() }

task pass_time {
  run while @round.is_busy()

  var last_frame = await Window.next_frame()
  loop {
    now = await Window.next_frame()

    // A hidden tab gets no frames, so a long gap counts as a short one.
    @round.advance(min(now - last_frame, 250.0) / 1000.0)
    last_frame = now
  }
}
