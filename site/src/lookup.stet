// Reads the digits that a player types, and finds their pattern or says why it can't be offered.
import ./pattern {
  Pattern, Trip, ends_apart, fit_together, is_highest_rotation, is_round, longest_round,
  round_from_its_pattern,
}
import ./session { fewest_marbles }
import ./spacing { any_behind }

part proofs/lookup

// The first of these that applies is the one that's given.
pub table Reason | text: Str {
  not_digits     | "Use the digits 0 to 9."
  exit_one       | "There's no exit 1."
  clash          | "Those trips don't fit together."
  too_long       | "A round is at most nine beats."
  too_few        | "A pattern needs at least two marbles."
  stuck          | "One marble would be stuck behind another on the screw."
}

pub type Answer = nothing | found(Pattern) | refused(Reason)

pub fn look_up(typed: Str) -> Answer {
  claim if result is :found(pattern) { can_be_offered(pattern) }

  var trips = List<Trip>()
  for character in typed.chars {
    if character.is_space() { continue }
    trips.push(character.to_digit(10) else return :refused(:not_digits))
  }

  if trips.is_empty() { :nothing } else { judge(trips) }
}

fn judge(trips: [Trip]) -> Answer {
  proved require not trips.is_empty()

  spec has_no_earlier_reason = not trips.has(1) and ends_apart(trips)
  claim (result == :refused(:exit_one)) == trips.has(1)
  claim (result == :refused(:clash)) == (not trips.has(1) and not ends_apart(trips))
  claim (result == :refused(:too_long))
    == (has_no_earlier_reason and every size in 1..=9 { not is_whole_rounds(trips, size) })

  claim if result is :found(pattern) { can_be_offered(pattern) }

  // What's found is what was typed, from the start that reads highest and without its repeats.
  claim if result is :found(pattern) {
    is_whole_rounds(trips, pattern.trips.size)
      and is_highest_rotation(pattern.trips, trips[..pattern.trips.size])
  }

  // One round of any pattern that can be offered finds it, from whichever start.
  claim every pattern: Pattern {
    if can_be_offered(pattern) and is_highest_rotation(pattern.trips, trips) {
      result == :found(pattern)
    }
  }

  prove every pattern: Pattern {
    if is_highest_rotation(pattern.trips, trips) {
      ends_apart(trips)
        and Pattern.of(trips) == pattern
        and every size in 1..trips.size { not is_whole_rounds(trips, size) }
    }
  } by {
    one_round_has_no_repeats(pattern, trips)
  }

  if trips.has(1) { return :refused(:exit_one) }
  if not fit_together(trips) { return :refused(:clash) }
  size = round_size(trips) else return :refused(:too_long)

  // By now, only a round with no marbles at all isn't a pattern.
  pattern = Pattern.of(trips[..size]) else return :refused(:too_few)
  if pattern.marbles() < fewest_marbles { return :refused(:too_few) }
  if gets_stuck(pattern) { return :refused(:stuck) }
  :found(pattern)
}

// The beats in a round once its repeats are taken out, or none if that's still too many.
fn round_size(trips: [Trip]) -> Int? {
  proved require not trips.is_empty()
  claim if result is some(size) { size <= 9 and is_whole_rounds(trips, size) }
  claim every size in 1..=9 {
    if is_whole_rounds(trips, size) { result is some(shortest) and shortest <= size }
  }

  for size in 1..=longest_round {
    if trips.size % size == 0 and trips[size..] == trips[..trips.size - size] { return size }
  }

  none
}

// Only the highest marble can be tipped. So in 744, the first 4 is carried past its exit before the
// 7 has left.
fn gets_stuck(pattern: Pattern) -> Bool {
  claim result == not leave_in_order(pattern)

  any_behind(pattern, (reached, wanted) => reached > wanted)
}

// The machine has an exit for each trip, the round is short enough to be credited, and no marble
// has to overtake another.
spec fn can_be_offered(pattern: Pattern) -> Bool {
  not pattern.trips.has(1)
    and pattern.trips.size <= 9
    and 2 <= pattern.marbles() <= 9
    and leave_in_order(pattern)
}

// The trips are one round of this size, over and over.
spec fn is_whole_rounds(trips: [Trip], size: Int) -> Bool {
  1 <= size <= trips.size
    and trips.size % size == 0
    and every at in size..trips.size { trips[at] == trips[at - size] }
}

// No marble is level with its exit before one that went in earlier. Time is in half beats here,
// since a marble climbs one exit in each.
spec fn leave_in_order(pattern: Pattern) -> Bool {
  every first in 0..pattern.trips.size {
    every second: Int {
      if second > first and pattern.trip_on(second) > 0 {
        2 * first + pattern.trips[first] <= 2 * second + pattern.trip_on(second)
      }
    }
  }
}
