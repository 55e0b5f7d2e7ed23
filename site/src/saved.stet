// What's remembered in the browser between visits.
import json { Json }
import storage
import ./checkpoint { Checkpoint }
import ./mode { Mode }

data Saved { best_solo: u16 = 0, best_against_robin: u16 = 0, is_muted: Bool = false }
Saved is Json

live slot = storage.slot("snakes-over-the-rungs", Saved {})

pub live is_muted = @slot.value.is_muted

pub fn toggle_sound() { @slot.change(it => it.is_muted = not it.is_muted) }

// Two people at one screen have no best score, since it wouldn't be anyone's.
pub fn best_score(mode: Mode) -> Int? {
  match mode {
    :solo => Int(@slot.value.best_solo)
    :rival => Int(@slot.value.best_against_robin)
    :friends => none
  }
}

pub fn record_score(mode: Mode, score: Int) {
  points = u16(score)
  match mode {
    :solo => @slot.change(it => it.best_solo = max(it.best_solo, points))
    :rival => @slot.change(it => it.best_against_robin = max(it.best_against_robin, points))
    :friends => return
  }
}

// The game has a key of its own, so that nothing else is lost if it's damaged. It isn't in a slot,
// since each tab goes on with its own game, whatever another saves.
const game_key = "snakes-over-the-rungs/game"

// What this tab last found or put there.
var game_text: Text? = none

pub type Found = nothing | damaged | game(Checkpoint)

pub fn find_game() -> Found {
  text = Storage.get(:local, game_key) else return :nothing
  found = checkpoint.read(text) else return :damaged
  @game_text = text
  :game(found)
}

// Makes this the game that's kept. If it can't be saved, the last one is removed, since a reload
// would otherwise take back the tosses that came after it.
pub fn keep_game(latest: Checkpoint) {
  @game_text = checkpoint.write(latest)
  if not Storage.set(:local, game_key, @game_text) { _ = Storage.set(:local, game_key, none) }
}

// Saves how a toss ended, unless another tab has begun something since. If that fails, the toss is
// still there to be flown again.
pub fn update_game(latest: Checkpoint) {
  before = @game_text else return
  text = checkpoint.write(latest)
  if Storage.set_if_unchanged(:local, game_key, before, text) { @game_text = text }
}
