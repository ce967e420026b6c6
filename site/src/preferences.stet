// The player's choices, which are kept in the browser.
import json { Json }
import storage

// By hand, the letters wait for the player, and only move by themselves after the cough.
pub table Tempo | label: Str | beats_a_second: F64 {
  by_hand       | "By hand"  | 1.8
  steady        | "Steady"   | 1.8
  lively        | "Lively"   | 3.4
}

pub Tempo is Json

data Preferences { tempo: Tempo = :steady, is_muted: Bool = false }
Preferences is Json

live saved = storage.slot("preferences", Preferences {})

pub live tempo = @saved.value.tempo
pub live is_muted = @saved.value.is_muted

pub fn set_tempo(chosen: Tempo) { @saved.change(it => it.tempo = chosen) }

pub fn toggle_sound() { @saved.change(it => it.is_muted = not it.is_muted) }
