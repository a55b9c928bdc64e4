// The session that is on the page, and the clock that turns it.
import ./machine { ticks_per_beat }
import ./session { Session }

const beat_ms = 1400.0

pub var session = Session.game()
pub var is_paused = true

pub fn start_game() {
  @session = Session.game()
  @is_paused = false
}

pub fn tip() {
  if not @is_paused { _ = @session.press() }
}

task turn_screw {
  run while not @is_paused and not @session.is_over()

  var last_frame = await Window.next_frame(), ticks_owed = 0.0
  loop {
    now = await Window.next_frame()

    // A hidden tab gets no frames, so a long gap counts as a short one.
    ticks_owed += min(now - last_frame, 100.0) / beat_ms * F64(ticks_per_beat)
    last_frame = now
    while ticks_owed >= 1.0 {
      _ = @session.advance()
      ticks_owed -= 1.0
    }
  }
}
