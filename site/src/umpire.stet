// Calls a miss as it hits the lawn. Touching the lawn doesn't make a miss, since the snake may yet
// hang from another. So this goes by how the toss ends, in a copy of the game that runs ahead.
import worker
import ./game { Game }
import ./pacing { most_ticks_ahead }

var running_ahead = Game(false, 1)

// Playing out a tangle can take seconds, which is too long to leave until the snake touches the
// lawn. So another core does it while the snake flies.
pub action look_ahead(thrown: Game) {
  restart if running

  @running_ahead = thrown
  @running_ahead = await worker.run(() => thrown.played_out()) else return
}

// This is for each frame of the toss that `look_ahead` was last given.
pub fn watch(edit game: Game, deadline: MonotonicTime) {
  call_any_miss(edit game, edit @running_ahead, deadline)
}

// Skips to the end of the toss if it's a miss. `ahead` is the same game at any moment of that toss.
// A worker has nearly always played it out by now, and otherwise each frame's call takes it
// further, until `deadline`.
fn call_any_miss(edit game: Game, edit ahead: Game, deadline: MonotonicTime) {
  // Running ahead never holds up the picture by more than a tick.
  claim before Game.tick(_) { last Clock.monotonic returned now and now < deadline }

  // Nothing is cut short before the lawn is touched, and nor is a snake that scores.
  claim identical(game, old game) or (old game.yard.landing.has_touched_lawn and game.has_missed())

  // A miss that's known is called at once.
  spec is_known =
    old ahead.has_missed() and old ahead.yard.ticks_since_toss >= old game.yard.ticks_since_toss
  claim if old game.yard.landing.has_touched_lawn and is_known { identical(game, old ahead) }

  // A call gives no snake back, and stays at the same tree.
  claim if is_same_toss(old game, old ahead) {
    is_same_toss(game, old game) and is_same_toss(ahead, old game)
  }

  if not game.yard.landing.has_touched_lawn { return }
  if ahead.yard.ticks_since_toss < game.yard.ticks_since_toss { ahead = copy game }
  for _ in 0..most_ticks_ahead {
    if Clock.monotonic() >= deadline { break }
    ahead.tick()
  }

  if ahead.has_missed() { game = copy ahead }
}

spec fn is_same_toss(one: Game, other: Game) -> Bool {
  one.garden == other.garden and one.perch == other.perch and one.throwers == other.throwers
}
