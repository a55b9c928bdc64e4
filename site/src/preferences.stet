// The player's choices, which are kept in the browser.
import json { Json }
import storage
import ./pace { Pace }

data Preferences { pace: Pace = :steady, is_sound_on: Bool = true }
Preferences is Json

live saved = storage.slot("preferences", Preferences {})

// The saved pace is only where a tab starts, so that no other tab can change a game in this one.
pub var pace = @saved.value.pace
pub live is_sound_on = @saved.value.is_sound_on

pub fn set_pace(chosen: Pace) {
  @pace = chosen
  @saved.change(it => it.pace = chosen)
}

pub fn toggle_sound() { @saved.change(it => it.is_sound_on = not it.is_sound_on) }
