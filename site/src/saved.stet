// What's remembered in the browser between visits.
import json { Json }
import storage
import ./mode { Mode }

data Saved { best_solo: u16 = 0, best_against_robin: u16 = 0, is_muted: Bool = false }
Saved is Json

live slot = storage.slot("snakes-over-the-rungs", Saved {})

pub live is_muted = @slot.value.is_muted

pub fn toggle_sound() { @slot.change(it => it.is_muted = not it.is_muted) }

// Two people at one screen have no best score, since it wouldn't be anyone's.
pub fn best_score(mode: Mode) -> Int? {
  match mode {
    :solo => Int(@slot.value.best_solo)
    :rival => Int(@slot.value.best_against_robin)
    :friends => none
  }
}

pub fn record_score(mode: Mode, score: Int) {
  points = u16(score)
  match mode {
    :solo => @slot.change(it => it.best_solo = max(it.best_solo, points))
    :rival => @slot.change(it => it.best_against_robin = max(it.best_against_robin, points))
    :friends => return
  }
}
