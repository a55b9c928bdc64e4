// The words in which claims say what the marbles really did. The machine keeps a history of its
// intake for proofs alone, so none of this runs.
import ./machine { Intake }
import ./pattern { Pattern, Trip, ends_in }

// What happened at the intake on a beat, and how many marbles were then in play. Beats are counted
// from 1, so beat n is at n - 1 in a history.
pub data Beat { intake: Intake, in_play: Int }

// Whether the marble that went in on a beat is among those that reach the intake here.
pub spec fn brings_back(intake: Intake, beat: Int) -> Bool {
  match intake {
    :caught(marble) => marble.entered == beat
    :clash(marbles) => any marble in marbles { marble.entered == beat }
    :empty | :fed => false
  }
}

// Whether a marble went in on a beat, and hasn't reached the intake since.
pub spec fn is_away(history: [Beat], beat: Int) -> Bool {
  claim if result { 1 <= beat <= history.size }

  latest = history.last() else return false
  if beat == history.size { return latest.intake is not :empty }
  is_away(history[..history.size - 1], beat) and not brings_back(latest.intake, beat)
}

// Whether a machine could have this beat next. Only marbles that are away come back, a marble is
// caught after just as many beats as its exit's number, and none is away for more than nine.
pub spec fn can_follow(history: [Beat], intake: Intake) -> Bool {
  now = history.size + 1
  is_possible = match intake {
    :caught(marble) => is_away(history, marble.entered) and marble.entered + marble.exit == now
    :clash(marbles) => every marble in marbles { is_away(history, marble.entered) }
    :empty | :fed => true
  }

  is_possible and (not is_away(history, now - 9) or brings_back(intake, now - 9))
}

// The trip that the player gave to the marble that went in on a beat, or 0 if the beat was empty.
// It's none unless that marble was tipped by a press, and has been caught without a clash.
pub spec fn trip_from(history: [Beat], beat: Int) -> Trip? {
  latest = history.last() else return none
  if beat == history.size {
    return if latest.intake is :empty { 0 } else { none }
  }

  if latest.intake is :caught(marble) and marble.entered == beat {
    return if marble.has_spilled { none } else { Trip(marble.exit) }
  }

  trip_from(history[..history.size - 1], beat)
}

// The trips of the beats up to `end`, back as far as they go without a break.
pub spec fn trips_up_to(history: [Beat], end: Int) -> [Trip] {
  decreases end

  if end >= 1 and trip_from(history, end) is some(trip) {
    trips_up_to(history, end - 1) + [trip]
  } else {
    []
  }
}

// Whether the marbles repeated a pattern in full, with all that were in play, ending on this beat.
pub spec fn has_juggled(history: [Beat], end: Int, pattern: Pattern) -> Bool {
  1 <= end <= history.size and ends_in(trips_up_to(history, end), pattern, history[end - 1].in_play)
}

// Whether every marble that went in up to this beat has come back.
pub spec fn is_settled(history: [Beat], end: Int) -> Bool {
  end <= history.size and every beat in 1..=end { not is_away(history, beat) }
}

// Whether the latest beat is the one on which it came to be settled.
pub spec fn has_just_settled(history: [Beat], end: Int) -> Bool {
  history.size > 0 and is_settled(history, end) and not is_settled(history[..history.size - 1], end)
}

// Whether the marbles really juggled a pattern, and the last of them has just come back.
pub spec fn has_just_juggled(history: [Beat], pattern: Pattern) -> Bool {
  any end in 1..=history.size {
    has_just_settled(history, end) and has_juggled(history, end, pattern)
  }
}

pub proof fn away_after(history: [Beat], latest: Beat) {
  claim every beat: Int {
    is_away(history + [latest], beat)
      == (if beat == history.size + 1 {
        latest.intake is not :empty
      } else {
        is_away(history, beat) and not brings_back(latest.intake, beat)
      })
  }
}
