import ./toss_helpers { high_miss }

// The clock stands still, so a frame is either late from the start or has all the time it wants.
fn ticks_shown(edit pacer: Pacer, edit game: Game, seconds: F64, to_spare: Duration) -> Int {
  before = game.yard.ticks_since_toss
  pacer.move_on(edit game, seconds, Clock.monotonic() + to_spare)
  game.yard.ticks_since_toss - before
}

test "time that's too short for a tick is kept for the next frame" {
  var pacer = Pacer(), game = Game(false, 1)
  game.toss(high_miss)
  for ticks in [0, 1, 1, 0] {
    expect ticks_shown(edit pacer, edit game, 0.7 * tick_seconds, time_for_showing) == ticks
  }
}

test "a late frame shows a flight in full, but stops at the lawn and never makes up for it" {
  var pacer = Pacer(), game = Game(false, 1)
  game.toss(high_miss)
  expect ticks_shown(edit pacer, edit game, 1.001, 0ms) == 480

  // It touches at 1.65 seconds.
  _ = ticks_shown(edit pacer, edit game, 1.0, 0ms)
  expect game.yard.landing == :lawn and game.yard.seconds_since_toss().is_near(1.65, 0.05)
  expect ticks_shown(edit pacer, edit game, 0.0, time_for_showing) == 0
  expect ticks_shown(edit pacer, edit game, 0.1, time_for_showing) > 0
}
