// Playing by the keyboard.
import widgets/shortcuts { Command }
import ./drag
import ./play

pub type Move = higher | lower | harder | softer | tumble_back | tumble_forward | toss | call_off

pub const commands: List<Command<Move>> = [
  Command { id: :higher, label: "Higher arc", keys: "up" },
  Command { id: :lower, label: "Lower arc", keys: "down" },
  Command { id: :harder, label: "More power", keys: "right" },
  Command { id: :softer, label: "Less power", keys: "left" },
  Command { id: :tumble_back, label: "Tumble back", keys: "d" },
  Command { id: :tumble_forward, label: "Tumble forward", keys: "a" },
  Command { id: :toss, label: "Toss", keys: "space" },
  Command { id: :call_off, label: "Call off a drag", keys: "escape" },
]

var listener = shortcuts.Listener()

pub fn press(event: KeyEvent) {
  move = @listener.press(event, commands) else return
  match move {
    :higher => play.nudge_aim(degrees: 1)
    :lower => play.nudge_aim(degrees: -1)
    :harder => play.nudge_aim(power: 1)
    :softer => play.nudge_aim(power: -1)
    :tumble_back => play.nudge_aim(tumble: 1)
    :tumble_forward => play.nudge_aim(tumble: -1)
    :toss => if not event.repeat and not drag.is_dragging { play.toss() }
    :call_off => drag.cancel()
  }
}

// A slider that has the focus keeps the arrow keys for itself, and a button keeps Space.
pub fn keep_arrows(event: KeyEvent) {
  if event.key.starts_with("Arrow") { event.stop_propagation() }
}

pub fn keep_space(event: KeyEvent) {
  if event.key != " " { return }
  event.stop_propagation()

  // If it was already down when the button took the focus, it was meant for a toss.
  if event.repeat { event.prevent_default() }
}
