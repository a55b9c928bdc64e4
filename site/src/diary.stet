// A record of the latest beats, from which patterns are read. A trip counts only once its marble is
// safely back, so a pattern that ends in a clash is never credited.
import ./machine { Intake, Roller, top_exit }
import ./pattern { Pattern, Trip, longest_round, recognize }

// This is enough for two of the longest rounds, and for the marbles that are still away.
const beats_kept = 2 * longest_round + top_exit + 1

// What became of the marble that went in on a beat.
pub type Fate = no_marble | away | caught(Roller) | clashed(Roller)

pub data Line { key beat: Int, in_play: Int, fate: Fate }

pub type Diary { pub readonly lines: List<Line> = [] }

pub fn Diary.new() -> Diary { Diary {} }

// Notes what happened at the intake, and returns the patterns that this completes. There can be
// several, since short trips have to wait to be read until a long one before them is over.
pub fn Diary.record(edit self, beat: Int, intake: Intake, in_play: Int) -> List<Pattern> {
  already_read = @settled_count()
  match intake {
    :caught(marble) => @set_fate(marble.entered, :caught(marble))
    :clash(marbles) => for marble in marbles { @set_fate(marble.entered, :clashed(marble)) }
    :empty | :fed => {}
  }

  @lines.push(Line { beat, in_play, fate: if intake is :empty { :no_marble } else { :away } })

  var found = List<Pattern>()
  for last in already_read..@settled_count() {
    history = clean_trips(@lines[..last + 1])
    if recognize(history, @lines[last].in_play) is some(pattern) { found.push(pattern) }
  }

  if @lines.size > beats_kept { _ = @lines.remove(0) }
  found
}

fn Diary.set_fate(edit self, beat: Int, fate: Fate) {
  at = @lines.find_where(line => line.beat == beat) else panic("the marble has no line")
  @lines[at].fate = fate
}

// How many lines come before the first marble that is still away.
pub fn Diary.settled_count(self) -> Int {
  @lines.find_where(line => line.fate is :away) else @lines.size
}

// The trips since the last one that clashed, or that the player left the machine to spill.
fn clean_trips(lines: [Line]) -> List<Trip> {
  var trips = List<Trip>()
  for line in lines {
    match line.fate {
      :no_marble => trips.push(0)
      :caught(marble) if not marble.has_spilled => trips.push(marble.exit)
      else => trips.clear()
    }
  }

  trips
}
