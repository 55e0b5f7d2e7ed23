// What's remembered in the browser between visits.
import json { Json }
import storage
import ./checkpoint { Checkpoint }
import ./gardens { Garden }
import ./mode { Mode }

// A garden's best scores. Garden 1's are where they were before there were gardens, along with the
// one sound setting.
data Saved { best_solo: u16 = 0, best_against_robin: u16 = 0, is_muted: Bool = false }
Saved is Json

const first_key = "snakes-over-the-rungs"

live slot = storage.slot(first_key, Saved {})

pub live is_muted = @slot.value.is_muted

pub fn toggle_sound() { @slot.change(it => it.is_muted = not it.is_muted) }

// Each garden has a key of its own, so two tabs that finish in different ones at the same moment
// can't undo each other's saves. The garden is read once, so a view that uses this needs it as a
// key.
pub helper best_scores(garden: Garden) {
  live kept =
    storage.slot(if garden == 1 { first_key } else { "{first_key}/garden-{garden}" }, Saved {})

  // Two people at one screen have no best score, since it wouldn't be anyone's.
  pub fn of(mode: Mode) -> Int? {
    match mode {
      :solo => Int(@kept.value.best_solo)
      :rival => Int(@kept.value.best_against_robin)
      :friends => none
    }
  }

  pub fn record(mode: Mode, score: Int) {
    points = u16(score)
    match mode {
      :solo => @kept.change(it => it.best_solo = max(it.best_solo, points))
      :rival => @kept.change(it => it.best_against_robin = max(it.best_against_robin, points))
      :friends => return
    }
  }
}

// The game has a key of its own, so that nothing else is lost if it's damaged. It isn't in a slot,
// since each tab goes on with its own game, whatever another saves.
const game_key = "snakes-over-the-rungs/game"

// What this tab last found or put there.
var game_text: Text? = none

pub type Found = nothing | damaged | game(Checkpoint)

pub fn find_game() -> Found {
  text = Storage.get(:local, game_key) else return :nothing
  found = checkpoint.read(text) else return :damaged
  @game_text = text
  :game(found)
}

// Makes this the game that's kept. If it can't be saved, the last one is removed, since a reload
// would otherwise take back the tosses that came after it.
pub fn keep_game(latest: Checkpoint) {
  @game_text = checkpoint.write(latest)
  if not Storage.set(:local, game_key, @game_text) { _ = Storage.set(:local, game_key, none) }
}

// Saves how a toss ended, unless another tab has begun something since. If that fails, the toss is
// still there to be flown again.
pub fn update_game(latest: Checkpoint) {
  before = @game_text else return
  text = checkpoint.write(latest)
  if Storage.set_if_unchanged(:local, game_key, before, text) { @game_text = text }
}
