// Each garden's best scores: where the browser keeps them, and when one is recorded.
import json { Json }
import storage
import ./first_save { FirstSave }
import ./gardens { Garden }
import ./mode { Mode }

pub data Bests { best_solo: u16 = 0, best_against_robin: u16 = 0 }
pub Bests is Json

// Two people at one screen have no best score, since it wouldn't be anyone's.
pub fn Bests.of(self, mode: Mode) -> Int? {
  match mode {
    :solo => Int(@best_solo)
    :rival => Int(@best_against_robin)
    :friends => none
  }
}

pub fn Bests.after(self, mode: Mode, score: Int) -> Bests {
  match mode {
    :solo => Bests { ..self, best_solo: max(@best_solo, u16(score)) }
    :rival => Bests { ..self, best_against_robin: max(@best_against_robin, u16(score)) }
    :friends => self
  }
}

// Each garden has a key of its own, so two tabs that finish in different ones at the same moment
// can't undo each other's saves. Garden 1's are in the first save. The garden is read once, so a
// view that uses this needs it as a key.
pub helper kept_for(garden: Garden) {
  live first = storage.slot(first_save.key, FirstSave {})
  live own = storage.slot("{first_save.key}/garden-{garden}", Bests {})

  pub live bests = if garden == 1 { bests_in(@first.value) } else { @own.value }

  pub fn record(mode: Mode, score: Int) {
    if @bests.of(mode) is none { return }
    if garden == 1 {
      @first.change(it => put_bests(edit it, bests_in(it).after(mode, score)))
    } else {
      @own.change(it => it = it.after(mode, score))
    }
  }
}

fn bests_in(save: FirstSave) -> Bests {
  Bests { best_solo: save.best_solo, best_against_robin: save.best_against_robin }
}

fn put_bests(edit save: FirstSave, bests: Bests) {
  (save.best_solo, save.best_against_robin) = (bests.best_solo, bests.best_against_robin)
}

// This draws nothing, and records a finished game's score. It's a view since only a view can hold
// a garden's slot for a while. Recording the score again after a reload changes nothing.
pub view Recorder(garden: Garden, mode: Mode, score: Int) {
  live kept = kept_for(garden)

  task record_score { @kept.record(mode, score) }
}
