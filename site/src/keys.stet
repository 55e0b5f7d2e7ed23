// Who gets each key, and what the game does with those that it gets. No key leaves a dialog, so
// none of this applies while one is open.
import widgets/shortcuts { Command }
import ./drag
import ./play
import ./scoreboard

// The parts of the page that have a use for some keys while the focus is in them.
pub type Part = header | slider | summary | scrolling_scoreboard

type Taker = the_part | the_game | nobody

table taker(part: Part, key: Str, is_held: Bool, has_just_tossed: Bool) -> Taker {
  // So soon after the last toss, it was meant for Toss, and would close the summary unread.
  :summary                         | " " or "Enter"              | _    | true => :nobody

  // Space presses a button, unless it was already down for a toss when the button took the focus.
  :header or :summary              | " "                         | true | _    => :nobody
  :header or :summary              | " "                         | _    | _    => :the_part
  :slider or :scrolling_scoreboard | "ArrowUp" or "ArrowDown"    | _    | _    => :the_part
  :slider                          | "ArrowLeft" or "ArrowRight" | _    | _    => :the_part
  _                                | _                           | _    | _    => :the_game
}

// A part's own handler calls this, and a key that's the game's goes on up to the page's.
pub fn press_in(part: Part, event: KeyEvent) {
  match taker_of(event, part) {
    :the_game => return
    :the_part => {}
    :nobody => event.prevent_default()
  }

  event.stop_propagation()
}

// This is the page's handler. It speaks for the scoreboard too, which can't have a handler of its
// own, since it would then be given the focus whenever a summary closed.
pub fn press(event: KeyEvent) {
  if taker_of(event, :scrolling_scoreboard) == :the_part and scoreboard.scrolls_with_focus() {
    return
  }

  make_move(event)
}

fn taker_of(event: KeyEvent, part: Part) -> Taker {
  taker(part, event.key, event.repeat, play.has_just_tossed)
}

pub type Move = higher | lower | harder | softer | tumble_back | tumble_forward | toss | call_off

pub const commands: List<Command<Move>> = [
  Command { id: :higher, label: "Higher arc", keys: "up" },
  Command { id: :lower, label: "Lower arc", keys: "down" },
  Command { id: :harder, label: "More power", keys: "right" },
  Command { id: :softer, label: "Less power", keys: "left" },
  Command { id: :tumble_back, label: "Tumble back", keys: "d" },
  Command { id: :tumble_forward, label: "Tumble forward", keys: "a" },
  Command { id: :toss, label: "Toss", keys: "space" },
  Command { id: :call_off, label: "Call off a drag", keys: "escape" },
]

var listener = shortcuts.Listener()

fn make_move(event: KeyEvent) {
  move = @listener.press(event, commands) else return
  match move {
    :higher => play.nudge_aim(degrees: 1)
    :lower => play.nudge_aim(degrees: -1)
    :harder => play.nudge_aim(power: 1)
    :softer => play.nudge_aim(power: -1)
    :tumble_back => play.nudge_aim(tumble: 1)
    :tumble_forward => play.nudge_aim(tumble: -1)
    :toss => if not event.repeat and not drag.is_dragging { play.toss() }
    :call_off => drag.cancel()
  }
}
