// The one record that the page saved before there were gardens, which browsers still hold. So the
// sound setting, which is for every garden, shares a key with garden 1's best scores.
import json { Json }
import storage

pub data FirstSave { best_solo: u16 = 0, best_against_robin: u16 = 0, is_muted: Bool = false }
pub FirstSave is Json

pub const key = "snakes-over-the-rungs"

live slot = storage.slot(key, FirstSave {})

pub live is_muted = @slot.value.is_muted

pub fn toggle_sound() { @slot.change(it => it.is_muted = not it.is_muted) }
