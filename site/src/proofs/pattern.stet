// The lemmas behind pattern.stet's claims, which are mostly about starting a round elsewhere.
part of pattern

proof fn one_highest_rotation(round: [Trip], start: Int, first: [Trip], second: [Trip]) {
  require 0 <= start < round.size
  require is_highest_rotation(first, round)
  require is_highest_rotation(second, started_at(round, start))
  claim first == second

  // Each is a rotation of the other's round, so neither can be higher than the other.
  size = round.size
  moved = started_at(round, start)
  prove every at in 0..size { started_at(moved, at) <= first } by {
    rotations_add_up(
      round,
      start,
      at,
      if start + at < size { start + at } else { start + at - size },
    )
  }

  prove every at in 0..size { started_at(round, at) <= second } by {
    rotations_add_up(round, start, if at >= start { at - start } else { at - start + size }, at)
  }
}

proof fn rotations_add_up(round: [Trip], first: Int, second: Int, total: Int) {
  require 0 <= first < round.size and 0 <= second < round.size and 0 <= total < round.size
  require total == first + second or total == first + second - round.size
  claim started_at(started_at(round, first), second) == started_at(round, total)
}

proof fn highest_rotation_is_round(round: [Trip], trips: [Trip]) {
  require is_round(round) and is_highest_rotation(trips, round)
  claim is_round(trips) and is_highest_rotation(trips, trips)

  prove every start in 0..round.size {
    if trips == started_at(round, start) { is_round(trips) and is_highest_rotation(trips, trips) }
  } by {
    round_from_any_start(round, start)
    highest_from_any_start(round, start, trips)
  }
}

proof fn highest_from_any_start(round: [Trip], start: Int, trips: [Trip]) {
  require 0 <= start < round.size and is_highest_rotation(trips, round)
  claim is_highest_rotation(trips, started_at(round, start))

  size = round.size
  moved = started_at(round, start)
  prove every at in 0..size { started_at(moved, at) <= trips } by {
    rotations_add_up(round, start, at, wrapped(start + at, size))
  }

  prove every at in 0..size {
    if trips == started_at(round, at) {
      any other in 0..size { trips == started_at(moved, other) }
    }
  } by {
    rotations_add_up(round, start, wrapped(at - start + size, size), at)
  }
}

// A place in a round, counted from at most one round before.
spec fn wrapped(at: Int, size: Int) -> Int {
  if at < size { at } else { at - size }
}

proof fn round_from_any_start(round: [Trip], start: Int) {
  require 0 <= start < round.size
  claim is_round(round) == is_round(started_at(round, start))

  back = wrapped(round.size - start, round.size)
  rotations_add_up(round, start, back, 0)
  if is_round(round) { stays_round(round, start) }
}

proof fn stays_round(round: [Trip], start: Int) {
  require 0 <= start < round.size and is_round(round)
  claim is_round(started_at(round, start))

  stays_shortest(round, start)
}

proof fn stays_shortest(round: [Trip], start: Int) {
  require 0 <= start < round.size and is_shortest(round)
  claim is_shortest(started_at(round, start))

  size = round.size
  moved = started_at(round, start)
  back = wrapped(size - start, size)

  // A repeat in the moved round would still be one when it's moved back.
  prove every at in 1..size { started_at(moved, at) != moved } by {
    rotations_add_up(moved, at, back, wrapped(at + back, size))
  }
}

proof fn multiple_has_no_remainder(rounds: Int, size: Int) {
  require size > 0
  claim (rounds * size) % size == 0
}

proof fn round_is_rotation(round: [Trip], trips: [Trip]) {
  require is_highest_rotation(trips, round)
  claim any start in 0..trips.size { round == started_at(trips, start) }

  size = round.size
  prove every at in 0..size {
    if trips == started_at(round, at) { round == started_at(trips, wrapped(size - at, size)) }
  }
}

proof fn last_round_is_pattern(history: [Trip], pattern: Pattern, marbles: Int) {
  require ends_in(history, pattern, marbles)

  spec round = history[history.size - pattern.trips.size..]
  claim is_round(round) and is_highest_rotation(pattern.trips, round)

  prove every start in 0..round.size {
    if round == started_at(pattern.trips, start) {
      is_round(round) and is_highest_rotation(pattern.trips, round)
    }
  } by {
    stays_round(pattern.trips, start)
    highest_from_any_start(pattern.trips, start, pattern.trips)
  }
}

// A pattern of this size can only be the one that the last round makes.
proof fn one_candidate(history: [Trip], size: Int, marbles: Int) {
  require 1 <= size <= history.size

  spec round = history[history.size - size..]
  claim every pattern: Pattern {
    if pattern.trips.size == size and ends_in(history, pattern, marbles) {
      is_round(round) and is_highest_rotation(pattern.trips, round)
    }
  } by {
    last_round_is_pattern(history, pattern, marbles)
  }
}

proof fn candidate_decides(history: [Trip], pattern: Pattern, marbles: Int) {
  spec size = pattern.trips.size

  require size <= min(9, history.size)
  require is_highest_rotation(pattern.trips, history[history.size - size..])

  claim ends_in(history, pattern, marbles)
    == (average(pattern.trips) == marbles and repeats(history, size, beats_needed(pattern)))
  claim every other: Pattern {
    if other.trips.size == size and ends_in(history, other, marbles) { other == pattern }
  }

  round_is_rotation(history[history.size - size..], pattern.trips)
  one_candidate(history, size, marbles)
}
