// Juggling patterns, written as jugglers write them: one number for each beat, which is the trip
// taken by the marble that went in on that beat. A 0 stands for a beat with no marble.

part proofs/pattern

pub const longest_round = 9

pub type Trip = Int where 0 <= it <= 9

// One round of a pattern. Of all the places where the round could start, it's kept from the one
// that reads highest, so 234, 342 and 423 are one value.
pub type Pattern { pub readonly trips: List<Trip> }
  claim @trips.size >= 1
  claim is_round(@trips) and is_highest_rotation(@trips, @trips)

// Returns none unless these trips can go round for ever without a clash. A round that is itself a
// repeat, such as 5353, is also refused, since it's the same pattern as its shorter round.
pub fn Pattern.of(round: [Trip]) -> Pattern? {
  claim (result is not none) == is_round(round)
  claim if result is some(pattern) { is_highest_rotation(pattern.trips, round) }

  if round.is_empty() or not is_juggleable(round) or is_repeat(round) { return none }
  trips = highest_rotation(round)
  proof highest_rotation_is_round(round, trips)
  Pattern { trips }
}

pub fn Pattern.parse(digits: Str) -> Pattern? {
  var round = List<Trip>()
  for digit in digits.bytes { round.push(try Trip.of(try digit.to_digit(10))) }
  Pattern.of(round)
}

pub fn Pattern.digits(self) -> Text { @trips.map(trip => "{trip}").join("") }

// The number of marbles in any pattern is the average of its trips.
pub fn Pattern.marbles(self) -> Int {
  claim result == average(@trips)

  @trips.sum(trip => Int(trip)) / @trips.size
}

// A round is kept from where it reads highest, so no trip is longer than its first.
pub fn Pattern.highest(self) -> Trip {
  claim @trips.has(result) and every trip in @trips { trip <= result }

  @trips[0]
}

pub fn Pattern.trip_on(self, beat: Int) -> Trip { @trips[beat.floor_mod(@trips.size)] }

// How many beats of a pattern it takes to be credited. That's two whole rounds, or more if it takes
// longer than that for every marble to have had a turn.
pub fn Pattern.beats_to_earn(self) -> Int {
  claim result >= 2 * @trips.size
  claim result == beats_needed(self)

  max(2 * @trips.size, @highest())
}

// Finds the pattern that the latest trips have repeated, using all the marbles that are in play.
// The longest round wins, so the 333 in the middle of 42333 doesn't interrupt it.
pub fn recognize(history: [Trip], marbles: Int) -> Pattern? {
  // A pattern is credited only after a whole round of it has been followed by the same again.
  claim if result is some(pattern) { ends_in(history, pattern, marbles) }

  // Every pattern that has repeated is found, unless one with a longer round has too.
  claim every pattern: Pattern {
    if ends_in(history, pattern, marbles) { result is some(found) and found.stands_for(pattern) }
  }

  for size in reverse 1..=min(longest_round, history.size / 2) {
    invariant every longer: Pattern {
      if ends_in(history, longer, marbles) { longer.trips.size <= size }
    }

    proof one_candidate(history, size, marbles)
    pattern = Pattern.of(history[history.size - size..]) else continue
    proof candidate_decides(history, pattern, marbles)
    if pattern.marbles() == marbles and ends_in_rounds(history, size, pattern.beats_to_earn()) {
      return pattern
    }
  }

  none
}

// The rule for crediting a pattern. The latest trips go round it at least twice, from any start,
// and it uses just this many marbles.
pub spec fn ends_in(history: [Trip], pattern: Pattern, marbles: Int) -> Bool {
  opaque

  claim if result {
    pattern.trips.size <= 9 and 2 * pattern.trips.size <= history.size
  }

  size = pattern.trips.size
  size <= 9
    and average(pattern.trips) == marbles
    and repeats(history, size, beats_needed(pattern))
    and (any start in 0..size {
      history[history.size - size..] == started_at(pattern.trips, start)
    })
}

spec fn repeats(history: [Trip], size: Int, length: Int) -> Bool {
  0 <= size <= length <= history.size
    and every at in history.size - length + size..history.size { history[at] == history[at - size] }
}

// When several patterns end on the same beat, only the one with the longest round is credited.
pub spec fn Pattern.stands_for(self, other: Pattern) -> Bool {
  self == other or @trips.size > other.trips.size
}

spec fn beats_needed(pattern: Pattern) -> Int { max(2 * pattern.trips.size, pattern.trips[0]) }

spec fn average(trips: [Trip]) -> Int {
  require trips.size > 0

  trips.sum(trip => Int(trip)) / trips.size
}

// Whether the last `length` trips repeat themselves every `size` beats.
fn ends_in_rounds(history: [Trip], size: Int, length: Int) -> Bool {
  proved require 0 <= size <= length
  claim result == repeats(history, size, length)

  if length > history.size { return false }
  for at in history.size - length + size..history.size {
    if history[at] != history[at - size] { return false }
  }

  true
}

// Whether there's a marble to throw, and no two trips end on the same beat of the round.
fn is_juggleable(round: [Trip]) -> Bool {
  claim result == (ends_apart(round) and any trip in round { trip > 0 })

  fit_together(round) and round.any(trip => trip > 0)
}

// Whether no two trips end on the same beat of the round. A 0 takes up its own beat. This makes one
// pass, since a player can paste in any number of trips.
pub fn fit_together(round: [Trip]) -> Bool {
  claim result == ends_apart(round)

  var is_taken = List.filled(round.size, false)
  for beat, trip in round {
    end = (beat + trip) % round.size
    if is_taken[end] { return false }
    is_taken[end] = true
  }

  true
}

fn is_repeat(round: [Trip]) -> Bool {
  claim result == not is_shortest(round)

  for start in 1..round.size {
    if rotated(round, start) == round { return true }
  }

  false
}

fn rotated(round: [Trip], start: Int) -> List<Trip> { round[start..] + round[..start] }

fn highest_rotation(round: [Trip]) -> List<Trip> {
  require round.size >= 1
  claim is_highest_rotation(result, round)

  var highest = rotated(round, 0)
  for start in 1..round.size {
    candidate = rotated(round, start)
    if candidate > highest { highest = candidate }
  }

  highest
}

spec fn started_at(round: [Trip], start: Int) -> [Trip] { round[start..] + round[..start] }

pub spec fn is_highest_rotation(trips: [Trip], round: [Trip]) -> Bool {
  (any start in 0..round.size { trips == started_at(round, start) })
    and (every start in 0..round.size { started_at(round, start) <= trips })
}

// These trips can be one round of a pattern.
pub spec fn is_round(round: [Trip]) -> Bool {
  (any trip in round { trip > 0 }) and ends_apart(round) and is_shortest(round)
}

pub spec fn ends_apart(round: [Trip]) -> Bool {
  every later in 0..round.size {
    every earlier in 0..later {
      (later + round[later] - earlier - round[earlier]) % round.size != 0
    }
  }
}

spec fn is_shortest(round: [Trip]) -> Bool {
  every start in 1..round.size { started_at(round, start) != round }
}

// A round is the same pattern wherever it starts, or else is no pattern from any start.
pub proof fn same_wherever_it_starts(round: [Trip], start: Int) {
  require 0 <= start < round.size
  claim Pattern.of(round) == Pattern.of(rotated(round, start))

  round_from_any_start(round, start)
  if Pattern.of(round) is some(first) and Pattern.of(rotated(round, start)) is some(second) {
    one_highest_rotation(round, start, first.trips, second.trips)
  }
}

// Whichever start a pattern is written from, those trips are a round, and give that pattern back.
pub proof fn round_from_its_pattern(pattern: Pattern, round: [Trip]) {
  require is_highest_rotation(pattern.trips, round)
  claim is_round(round) and Pattern.of(round) == pattern

  round_is_rotation(round, pattern.trips)
  prove every start in 0..round.size {
    if round == started_at(pattern.trips, start) { is_round(round) }
  } by {
    stays_round(pattern.trips, start)
  }
}

// However long a pattern is juggled, no two of its trips end on the same beat.
pub proof fn never_clashes(pattern: Pattern, first: Int, second: Int) {
  require first != second
  claim first + pattern.trip_on(first) != second + pattern.trip_on(second)

  size = pattern.trips.size
  multiple_has_no_remainder(second.floor_div(size) - first.floor_div(size), size)
}

// No pattern needs more than the last eighteen trips.
pub proof fn only_the_latest_count(history: [Trip], kept: Int, pattern: Pattern, marbles: Int) {
  require kept >= 18
  claim ends_in(history.last_items(kept), pattern, marbles) == ends_in(history, pattern, marbles)
}
