// The lemmas behind diary.stet's claims, which say that its few lines are as good as a whole
// history.
part of diary

spec fn trips_of(lines: [Line]) -> [Trip] {
  claim result.size <= lines.size

  latest = lines.last() else return []
  trip = trip_of(latest.fate) else return []
  trips_of(lines[..lines.size - 1]) + [trip]
}

proof fn settled_up_to(lines: [Line], history: [Beat], count: Int) {
  require are_true_to(lines, history) and 0 <= count <= lines.size
  require every beat in 1..=history.size - lines.size { not is_away(history, beat) }
  require every at in 0..count { lines[at].fate is not :away }
  require count == lines.size or lines[count].fate is :away
  claim every end in 1..=history.size + 1 {
    is_settled(history, end) == (end <= history.size - lines.size + count)
  }

  skipped = history.size - lines.size
  prove every beat in 1..=skipped + count { not is_away(history, beat) } by {
    prove beat <= skipped or lines[beat - skipped - 1].beat == beat
  }
}

// The first lines give the same trips as the history does, as far back as they go.
proof fn same_trips(lines: [Line], history: [Beat], count: Int) {
  require are_true_to(lines, history) and 0 <= count <= lines.size

  spec whole = trips_up_to(history, history.size - lines.size + count)
  claim trips_of(lines[..count]) == whole.last_items(count)
  claim lines.size < history.size or whole.size <= count

  decreases count

  if count > 0 { same_trips(lines, history, count - 1) }
}

// A line that's read has at least two of the longest rounds behind it, or else the whole history.
proof fn enough_is_kept(lines: [Line], history: [Beat], last: Int) {
  require are_true_to(lines, history) and 0 <= last < lines.size
  require lines.size == history.size or last + 1 >= 18
  claim every pattern: Pattern {
    has_juggled(history, lines[last].beat, pattern)
      == ends_in(trips_of(lines[..last + 1]), pattern, lines[last].in_play)
  } by {
    same_trips(lines, history, last + 1)
    if last + 1 >= 18 {
      only_the_latest_count(
        trips_up_to(history, lines[last].beat),
        last + 1,
        pattern,
        lines[last].in_play,
      )
    }
  }
}

pub proof fn still_misses_none(listed: [Pattern], more: [Pattern], history: [Beat]) {
  require every pattern in listed { more.has(pattern) }
  claim every end in 1..=history.size {
    if misses_none(listed, history, end) { misses_none(more, history, end) }
  }
}
