// The words in which claims say what the marbles really did. The machine keeps a history of its
// intake for proofs alone, so none of this runs.
import ./machine { Intake }

// What happened at the intake on a beat, and how many marbles were then in play. Beats are counted
// from 1, so beat n is at n - 1 in a history.
pub data Beat { intake: Intake, in_play: Int }

// Whether the marble that went in on a beat is among those that reach the intake here.
pub spec fn brings_back(intake: Intake, beat: Int) -> Bool {
  match intake {
    :caught(marble) => marble.entered == beat
    :clash(marbles) => any marble in marbles { marble.entered == beat }
    :empty | :fed => false
  }
}

// Whether a marble went in on a beat, and hasn't reached the intake since.
pub spec fn is_away(history: [Beat], beat: Int) -> Bool {
  claim if result { 1 <= beat <= history.size }

  latest = history.last() else return false
  if beat == history.size { return latest.intake is not :empty }
  is_away(history[..history.size - 1], beat) and not brings_back(latest.intake, beat)
}

// Whether a machine could have this beat next. Only marbles that are away come back, a marble is
// caught after just as many beats as its exit's number, and none is away for more than nine.
pub spec fn can_follow(history: [Beat], intake: Intake) -> Bool {
  now = history.size + 1
  is_possible = match intake {
    :caught(marble) => is_away(history, marble.entered) and marble.entered + marble.exit == now
    :clash(marbles) => every marble in marbles { is_away(history, marble.entered) }
    :empty | :fed => true
  }

  is_possible and (not is_away(history, now - 9) or brings_back(intake, now - 9))
}

pub proof fn away_after(history: [Beat], latest: Beat) {
  claim every beat: Int {
    is_away(history + [latest], beat)
      == (if beat == history.size + 1 {
        latest.intake is not :empty
      } else {
        is_away(history, beat) and not brings_back(latest.intake, beat)
      })
  }
}
