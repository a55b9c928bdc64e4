import ./names { classics }

fn digits_of(round: Str) -> Text? { Pattern.parse(round).map(pattern => pattern.digits()) }

fn recognized(history: Str, marbles: Int) -> Text? {
  trips = history.bytes.map(digit => Trip.of(Int(digit - '0')) else panic("not a digit"))
  recognize(trips, marbles).map(pattern => pattern.digits())
}

expect digits_of("234") == "423" and digits_of("342") == "423" and digits_of("423") == "423"
expect digits_of("50505") == "55050"

test "trips that clash, a repeated round and a round with no marbles aren't patterns" {
  for round in ["43", "432", "5353", "33", "0", "", "4x"] { expect digits_of(round) is none }
}

test "a pattern's marbles are the average of its trips" {
  for (round, marbles) in [("3", 3), ("40", 2), ("55500", 3), ("534", 4), ("97", 8)] {
    expect Pattern.parse(round)?.marbles() == marbles
  }
}

test "a pattern is recognized on the last beat of its second round, and no sooner" {
  expect recognized("42342", 3) is none
  expect recognized("423423", 3) == "423"
  expect recognized("99234234", 3) == "423"
  expect recognized("4234235", 3) is none
}

test "a short round has to go on until every marble has had a turn" {
  expect recognized("5555", 5) is none and recognized("55555", 5) == "5"
  expect recognized("06060", 3) is none and recognized("606060", 3) == "60"
}

test "a pattern has to use every marble that is in play" {
  expect recognized("522", 3) is none and recognized("522", 2) == "2"
}

test "a long round isn't mistaken for the short one inside it" {
  expect recognized("4233342333", 3) == "42333"
  expect recognized("42333423333", 3) == "3"
}

test "the longest round is recognized" { expect recognized("999000000999000000", 3) == "999000000" }

// Throws the round on many beats, and looks for a beat on which two trips end.
fn ever_clashes(round: [Trip]) -> Bool {
  landings = List.filled_by(60, beat => beat + round[beat % round.size])
  Set.of(landings).size < landings.size
}

test "every round of four beats is judged as playing it out would, wherever it starts" {
  for number in 1..10_000 {
    round = [1000, 100, 10, 1].map(unit => Trip.of(number / unit % 10) else panic("not a digit"))
    is_doubled = round[..2] == round[2..]
    pattern = Pattern.of(round)
    expect (pattern is none) == (is_doubled or ever_clashes(round))
    expect Pattern.of(round[1..] + round[..1]) == pattern
  }
}

test "every pattern in the book is recognized from each of its starts, and not a beat early" {
  for pattern in classics {
    for start in 0..pattern.trips.size {
      trips = List.filled_by(pattern.beats_to_earn(), beat => pattern.trip_on(start + beat))
      expect recognize(trips, pattern.marbles()) == pattern
      expect recognize(trips[1..], pattern.marbles()) != pattern
    }
  }
}

test "a round of ten beats is too long to be recognized" {
  expect digits_of("4233333333") == "4233333333"
  expect recognized("3333333342".repeat(2), 3) is none
}
