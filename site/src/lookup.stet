// Reads the digits that a player types, and finds their pattern or says why it can't be offered.
import ./pattern { Pattern, Trip, fit_together, longest_round }
import ./session { fewest_marbles }

// The first of these that applies is the one that's given.
pub table Reason | text: Str {
  not_digits     | "Use the digits 0 to 9."
  exit_one       | "There's no exit 1."
  clash          | "Those trips don't fit together."
  too_long       | "A round is at most nine beats."
  too_few        | "A pattern needs at least two marbles."
  stuck          | "One marble would be stuck behind another on the screw."
}

pub type Answer = nothing | found(Pattern) | refused(Reason)

pub fn look_up(typed: Str) -> Answer {
  var trips = List<Trip>()
  for character in typed.chars {
    if character.is_space() { continue }
    trips.push(character.to_digit(10) else return :refused(:not_digits))
  }

  if trips.is_empty() { :nothing } else { judge(trips) }
}

fn judge(trips: [Trip]) -> Answer {
  if trips.has(1) { return :refused(:exit_one) }
  if not fit_together(trips) { return :refused(:clash) }
  size = round_size(trips) else return :refused(:too_long)

  // By now, only a round with no marbles at all isn't a pattern.
  pattern = Pattern.of(trips[..size]) else return :refused(:too_few)
  if pattern.marbles() < fewest_marbles { return :refused(:too_few) }
  if gets_stuck(pattern) { return :refused(:stuck) }
  :found(pattern)
}

// The beats in a round once its repeats are taken out, or none if that's still too many.
fn round_size(trips: [Trip]) -> Int? {
  for size in 1..=longest_round {
    if trips.size % size == 0 and trips[size..] == trips[..trips.size - size] { return size }
  }

  none
}

// Only the highest marble can be tipped, and one that went in a beat later is two exits below it.
// So in 744, the first 4 is carried past its exit before the 7 has left.
fn gets_stuck(pattern: Pattern) -> Bool {
  for beat, trip in pattern.trips {
    for later in 1..=trip / 2 {
      if 0 < pattern.trip_on(beat + later) < trip - 2 * later { return true }
    }
  }

  false
}
