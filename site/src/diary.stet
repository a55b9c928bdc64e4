// A record of the latest beats, from which patterns are read. A trip counts only once its marble is
// safely back, so a pattern that ends in a clash is never credited.
import ./history {
  Beat, brings_back, can_follow, has_juggled, has_just_juggled, has_just_settled, is_away,
  is_settled, trip_from, trips_up_to,
}
import ./machine { Intake, Machine, Roller, top_exit }
import ./pattern { Pattern, Trip, ends_in, longest_round, only_the_latest_count, recognize }

part proofs/diary

// This is enough for two of the longest rounds, and for the marbles that are still away.
const beats_kept = 2 * longest_round + top_exit + 1

// What became of the marble that went in on a beat.
pub type Fate = no_marble | away | caught(Roller) | clashed(Roller)

pub data Line { key beat: Int, in_play: Int, fate: Fate }

// The marble that went in on this line's beat, once it has left the screw. One that isn't back yet
// is looked for among those that are rolling.
pub fn Line.marble(self, rolling: [Roller]) -> Roller? {
  match @fate {
    :caught(marble) | :clashed(marble) => marble
    :away => rolling.first_where(roller => roller.entered == @beat)
    :no_marble => none
  }
}

pub type Diary {
  pub readonly lines: List<Line> = [],
  pub readonly history: ProofOnly<List<Beat>> = proof_only([]),
}
  claim @lines.size == min(@history.size, beats_kept)
  claim are_true_to(@lines, @history)
  claim every beat in 1..=@history.size - top_exit { not is_away(@history, beat) }

// The lines are those of the latest beats, and each says what really became of its marble.
spec fn are_true_to(lines: [Line], history: [Beat]) -> Bool {
  lines.size <= history.size and every at, line in lines {
    line.beat == history.size - lines.size + 1 + at
      and line.in_play == history[line.beat - 1].in_play
      and (line.fate is :away) == is_away(history, line.beat)
      and trip_of(line.fate) == trip_from(history, line.beat)
  }
}

spec fn trip_of(fate: Fate) -> Trip? {
  match fate {
    :no_marble => 0
    :caught(marble) if not marble.has_spilled => Trip(marble.exit)
    else => none
  }
}

pub fn Diary.new() -> Diary { Diary {} }

// Notes what happened at the intake, and returns the patterns that this completes. There can be
// several, since short trips have to wait to be read until a long one before them is over.
pub fn Diary.record(edit self, beat: Int, intake: Intake, in_play: Int) -> List<Pattern> {
  proved require beat == @history.size + 1 and can_follow(@history, intake)
  claim @history == old @history + [Beat { intake, in_play }]

  // Each pattern was really juggled, and none that was is missed.
  claim every pattern in result { has_just_juggled(@history, pattern) }
  claim every end in 1..=beat {
    if has_just_settled(@history, end) { misses_none(result, @history, end) }
  }

  spec (lines_before, history_before) = (@lines, @history)
  already_read = count_settled(@lines)
  note_arrivals(edit @lines, intake)
  @lines.push(Line { beat, in_play, fate: if intake is :empty { :no_marble } else { :away } })
  @history = proof_only(@history + [Beat { intake, in_play }])

  // From here on, whatever is read from the lines is true of the marbles.
  prove are_true_to(@lines, @history)

  settled = count_settled(@lines)
  spec skipped = @history.size - @lines.size
  proof settled_up_to(lines_before, history_before, already_read)
  proof settled_up_to(@lines, @history, settled)
  prove every end in 1..=beat {
    has_just_settled(@history, end) == (skipped + already_read < end <= skipped + settled)
  }

  var found = List<Pattern>()
  for last in already_read..settled {
    invariant every end in skipped + already_read + 1..skipped + last + 1 {
      misses_none(found, @history, end)
    }

    trips = clean_trips(@lines[..last + 1])
    proof enough_is_kept(@lines, @history, last)
    if recognize(trips, @lines[last].in_play) is some(pattern) { found.push(pattern) }
  }

  if @lines.size > beats_kept { _ = @lines.remove(0) }
  found
}

// Each pattern that ended on this beat is listed, or else one with a longer round that did too.
pub spec fn misses_none(listed: [Pattern], history: [Beat], end: Int) -> Bool {
  opaque

  every pattern: Pattern {
    if has_juggled(history, end, pattern) {
      any other in listed {
        other.stands_for(pattern) and has_juggled(history, end, other)
      }
    }
  }
}

fn note_arrivals(edit lines: List<Line>, intake: Intake) {
  proved require every at, line in lines { line.beat == lines[0].beat + at }
  claim lines.size == (old lines).size
  claim every at, line in lines {
    spec was = (old lines)[at]
    line == Line { ..was, fate: line.fate }
      and (if not brings_back(intake, was.beat) {
        line.fate == was.fate
      } else if intake is :caught(marble) {
        line.fate == :caught(marble)
      } else {
        line.fate is :clashed(_)
      })
  }

  match intake {
    :caught(marble) => set_fate(edit lines, marble.entered, :caught(marble))
    :clash(marbles) => for marble in marbles {
      set_fate(edit lines, marble.entered, :clashed(marble))
    }
    :empty | :fed => {}
  }
}

fn set_fate(edit lines: List<Line>, beat: Int, fate: Fate) {
  at = lines.find_where(line => line.beat == beat) else panic("the marble has no line")
  lines[at].fate = fate
}

// How many lines come before the first marble that is still away.
pub fn Diary.settled_count(self) -> Int { count_settled(@lines) }

fn count_settled(lines: [Line]) -> Int {
  lines.find_where(line => line.fate is :away) else lines.size
}

// The clean trips up to the first marble that's still on the screw. Unlike a credit, this counts
// those that aren't back yet.
pub fn Diary.trips_made(self, machine: Machine) -> List<Trip> {
  highest = machine.riders.first()?.entered
  off_screw = @lines.find_where(line => line.beat == highest) else @lines.size
  clean_trips(@lines[..off_screw], rolling: machine.rollers)
}

// The trips since the last one that clashed, or that the player left the machine to spill.
fn clean_trips(lines: [Line], rolling: [Roller] = []) -> List<Trip> {
  claim if rolling.is_empty() { result == trips_of(lines) }

  var trips = List<Trip>()
  for line in lines {
    match line.marble(rolling) {
      some(marble) if not marble.has_spilled and line.fate is not :clashed(_) =>
        trips.push(marble.exit)
      none if line.fate is :no_marble => trips.push(0)
      else => trips.clear()
    }
  }

  trips
}
