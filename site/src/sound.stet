// Gives the speaker the notes for what has just happened, unless the player has muted the page.
import ./preferences
import ./session { Event }
import ./speaker { Speaker }
import ./tune { notes_for }

pub fn play(events: [Event]) {
  for event in events {
    if not preferences.is_sound_on { return }
    for note in notes_for(event) { Speaker.play(note) }
  }
}
