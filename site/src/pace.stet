// How fast the screw turns.
import json { Json }
import ./machine { ticks_per_beat }
import ./session { Session, first_marbles }

// By hand, the screw moves only when the player turns it, so the game is a puzzle and needs no
// timing.
pub table Pace | label: Str | beat_ms: F64 {
  gentle       | "Gentle"   | 2000.0
  steady       | "Steady"   | 1400.0
  brisk        | "Brisk"    | 950.0
  by_hand      | "By hand"  | 1400.0
}

Pace is Json

table difficulty(pace: Pace) -> Int {
  :by_hand => 0
  :gentle  => 1
  :steady  => 2
  :brisk   => 3
}

pub fn easier(first: Pace, second: Pace) -> Pace {
  if difficulty(first) <= difficulty(second) { first } else { second }
}

const hand_turn_beat_ms = 400.0

// In a game, each marble after the third takes this much off the length of a beat.
const quickening = 0.06

// The screw still turns by itself when there's nothing for the player to decide.
pub fn Pace.waits_for_hand(self, session: Session) -> Bool {
  self == :by_hand and session.takes_presses() and session.slip is none
}

pub fn Pace.ticks_per_ms(self, session: Session) -> F64 {
  if @waits_for_hand(session) { return F64(ticks_per_beat) / hand_turn_beat_ms }

  added = if session.mode is :game { max(session.machine.in_play() - first_marbles, 0) } else { 0 }
  F64(ticks_per_beat) / (@beat_ms * (1.0 - quickening * F64(added)))
}
