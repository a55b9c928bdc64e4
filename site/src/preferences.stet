// The player's choices, which are kept in the browser.
import json { Json }
import storage
import ./pace { Pace }

data Preferences { pace: Pace = :steady }
Preferences is Json

live saved = storage.slot("preferences", Preferences {})

pub live pace = @saved.value.pace

pub fn set_pace(chosen: Pace) { @saved.change(it => it.pace = chosen) }
