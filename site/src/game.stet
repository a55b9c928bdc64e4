// A game as the page keeps it, with the pace that it counts for and any best that it has beaten.
import ./pace { Pace, easier }
import ./session { Event, Session }

pub data Game { session: Session, easiest_tipped_at: Pace? = none, best_beaten_at: Pace? = none }

// `chosen` is the pace that the player has now.
pub fn Game.counted_pace(self, chosen: Pace) -> Pace { @easiest_tipped_at else chosen }

pub fn Game.press(edit self, chosen: Pace) -> List<Event> {
  events = @session.press()
  if not events.is_empty() { @easiest_tipped_at = easier(@counted_pace(chosen), chosen) }
  events
}
