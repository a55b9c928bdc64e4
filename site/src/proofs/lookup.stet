// The lemmas behind lookup.stet's claim that one round of a pattern finds it.
part of lookup

proof fn one_round_has_no_repeats(pattern: Pattern, trips: [Trip]) {
  require is_highest_rotation(pattern.trips, trips)
  claim ends_apart(trips) and Pattern.of(trips) == pattern
  claim every size in 1..trips.size { not is_whole_rounds(trips, size) }

  round_from_its_pattern(pattern, trips)
  prove every size in 1..trips.size {
    if is_whole_rounds(trips, size) { trips[size..] + trips[..size] == trips }
  } by {
    same_as_first_round(trips, size, trips.size / size - 1)
  }
}

proof fn same_as_first_round(trips: [Trip], size: Int, round: Int) {
  require is_whole_rounds(trips, size) and 0 <= round and round * size + size <= trips.size
  claim trips[round * size..round * size + size] == trips[..size]

  if round > 0 { same_as_first_round(trips, size, round - 1) }
}
