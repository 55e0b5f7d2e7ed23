// The one game that the browser keeps between visits.
import ./checkpoint { Checkpoint }

// The game has a key of its own, so that nothing else is lost if it's damaged. It isn't in a slot,
// since each tab goes on with its own game, whatever another saves.
const game_key = "snakes-over-the-rungs/game"

// What this tab last found or put there.
var game_text: Text? = none

pub type Found = nothing | damaged | game(Checkpoint)

pub fn find() -> Found {
  text = Storage.get(:local, game_key) else return :nothing
  found = checkpoint.read(text) else return :damaged
  @game_text = text
  :game(found)
}

// Makes this the game that's kept. If it can't be saved, the last one is removed, since a reload
// would otherwise take back the tosses that came after it.
pub fn replace_with(latest: Checkpoint) {
  @game_text = checkpoint.write(latest)
  if not Storage.set(:local, game_key, @game_text) { _ = Storage.set(:local, game_key, none) }
}

// Saves how a toss ended, unless another tab has begun something since. If that fails, the toss is
// still there to be flown again.
pub fn update(latest: Checkpoint) {
  before = @game_text else return
  text = checkpoint.write(latest)
  if Storage.set_if_unchanged(:local, game_key, before, text) { @game_text = text }
}
