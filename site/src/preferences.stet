// The player's choices, which are kept in the browser.
import json { Json }
import storage
import ./pace { Pace }

data Preferences { pace: Pace = :steady, is_sound_on: Bool = true }
Preferences is Json

live saved = storage.slot("preferences", Preferences {})

pub live pace = @saved.value.pace
pub live is_sound_on = @saved.value.is_sound_on

pub fn set_pace(chosen: Pace) { @saved.change(it => it.pace = chosen) }

pub fn toggle_sound() { @saved.change(it => it.is_sound_on = not it.is_sound_on) }
