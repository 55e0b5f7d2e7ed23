// How much physics a frame does. A tangle can take longer to work out than to watch, so once the
// thrown snake has touched the lawn, a frame stops at these limits and leaves the rest for drawing.
import ./art/director
import ./game { Game }
import ./physics/yard { tick_seconds, ticks_per_second }

// A frame first runs the ticks that it shows, and then the umpire runs ahead with any time that's
// left. Both limits count from the start of the frame.
pub const time_for_showing = 20ms
pub const time_for_running_ahead = 10ms

// Some browsers' clocks are too coarse to tell. This is thirty times the usual speed.
pub const most_ticks_ahead = ticks_per_second / 2

// Turns real time into ticks. It owes the game whatever time has passed and hasn't been ticked.
pub type Pacer { seconds_owed: F64 = 0.0 }

pub fn Pacer.new() -> Pacer { Pacer {} }

// Moves the game on by some real seconds, at the director's pace.
pub fn Pacer.move_on(edit self, edit game: Game, seconds: F64, deadline: MonotonicTime) {
  @seconds_owed += seconds * director.pace(game.yard)
  while @owes_a_tick() and not game.yard.landing.has_touched_lawn { @tick(edit game) }
  while @owes_a_tick() and Clock.monotonic() < deadline { @tick(edit game) }

  // Making up for it would leave each frame later than the last, so the toss is shown slower.
  if @owes_a_tick() { @seconds_owed = 0.0 }
}

fn Pacer.owes_a_tick(self) -> Bool { @seconds_owed >= tick_seconds }

fn Pacer.tick(edit self, edit game: Game) {
  @seconds_owed -= tick_seconds
  game.tick()
}
