// Playing by the keyboard.
import widgets/shortcuts { Command }
import ./play
import ./stage

pub type Action = turn(notches: Int) | add_power(Int) | flick | undo | start_over | hint | cancel

pub const commands: List<Command<Action>> = [
  Command { id: :turn(4), label: "Turn left", keys: "left" },
  Command { id: :turn(-4), label: "Turn right", keys: "right" },
  Command { id: :turn(1), label: "Turn a little left", keys: "shift+left" },
  Command { id: :turn(-1), label: "Turn a little right", keys: "shift+right" },
  Command { id: :add_power(4), label: "More power", keys: "up" },
  Command { id: :add_power(-4), label: "Less power", keys: "down" },
  Command { id: :add_power(1), label: "A little more power", keys: "shift+up" },
  Command { id: :add_power(-1), label: "A little less power", keys: "shift+down" },
  Command { id: :flick, label: "Flick, or skip ahead", keys: "space" },
  Command { id: :undo, label: "Undo", keys: "z" },
  Command { id: :start_over, label: "Start over", keys: "r" },
  Command { id: :hint, label: "Hint", keys: "h" },
  Command { id: :cancel, label: "Call off a drag", keys: "escape" },
]

var listener = shortcuts.Listener()

pub fn press(event: KeyEvent) {
  chosen = @listener.press(event, commands) else return

  // A key that's held goes on turning the sling, but doesn't go on spending seeds.
  if event.repeat and chosen is :flick | :undo { return }
  stage.cancel_pull()

  // If a button kept the focus, the next Space would press that and not flick.
  stage.focus()
  match chosen {
    :turn(notches) => play.set_shown_aim(play.shown_aim.nudged(notches: notches))
    :add_power(power) => play.set_shown_aim(play.shown_aim.nudged(power: power))
    :flick => if play.round.is_busy() { play.skip_ahead() } else { play.flick() }
    :undo => play.undo_move()
    :start_over => play.start_over()
    :hint => play.hint()
    :cancel => return
  }
}

// A button that has the focus keeps Space for itself. This goes on the box around some buttons,
// which gets the focus when one of them is disabled, and then has no use for Space.
pub fn keep_space(event: KeyEvent) {
  if event.key == " " and not event.target_is_self { event.stop_propagation() }
}

// A slider that has the focus keeps the arrows.
pub fn keep_arrows(event: KeyEvent) {
  if event.key.starts_with("Arrow") { event.stop_propagation() }
}
