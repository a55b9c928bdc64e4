// Helpers for the tests of the rules, which need no page.
import ./machine { Roller, ticks_per_beat }
import ./pattern { Pattern }
import ./session { Event, Session }

pub fn parsed(digits: Str) -> Pattern {
  Pattern.parse(digits) else panic("{digits} isn't a pattern")
}

// Plays for some beats, and presses whenever `wants` approves of the trip that a press would start.
// `look` sees the session after each tick and each press.
pub fn play_and_look(
  edit session: Session,
  beats: Int,
  wants: fn(Session, Roller) -> Bool,
  look: fn(Session, [Event]),
) {
  for _ in 0..beats * ticks_per_beat {
    ticked = session.advance()
    look(session, ticked)
    while session.takes_presses() and session.machine.aim() is some(aim) and wants(session, aim) {
      pressed = session.press()
      look(session, pressed)
    }
  }
}

// Plays in the same way, and returns all that happened.
pub fn play(edit session: Session, beats: Int, wants: fn(Session, Roller) -> Bool) -> List<Event> {
  var events = List<Event>()
  play_and_look(edit session, beats, wants, (_, latest) => events.extend(latest))
  events
}

// Plays a game up to the beat that ends it.
pub fn play_to_end(edit game: Session, wants: fn(Session, Roller) -> Bool) {
  while not game.is_over() {
    expect game.machine.beat() < 200
    _ = play(edit game, 1, wants)
  }
}

// These two are players, to pass as `wants`.
pub fn fills_every_beat(session: Session, aim: Roller) -> Bool {
  aim.exit == session.machine.marble_count()
}

pub fn follows_cue(session: Session, aim: Roller) -> Bool { aim.exit == session.cue() }
