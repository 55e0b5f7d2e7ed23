// Shows a toss a frame at a time, with its sounds, until every snake is still or a miss is called.
import ./cues { Listener }
import ./game { Game }
import ./pacing { Pacer, time_for_running_ahead, time_for_showing }
import ./sound
import ./umpire

var pacer = Pacer()
var listener = Listener()

// `game` has a snake that has just left the hand.
pub fn begin(game: Game) {
  @listener = Listener()
  umpire.look_ahead(game)
}

pub fn show_frame(edit game: Game, seconds: F64) {
  began = Clock.monotonic()
  @pacer.move_on(edit game, seconds, began + time_for_showing)
  if @listener.next_cue(game.yard) is some(cue) { sound.play(cue) }
  umpire.watch(edit game, began + time_for_running_ahead)
}
