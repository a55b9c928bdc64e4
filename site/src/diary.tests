import ./machine { Machine, ticks_per_beat }

// Gives each marble in turn the next of these exits, and lets it spill for a "-" or once they've
// run out. Returns each pattern that the diary finds, with the beat on which it does.
fn credits(marbles: Int, exits: Str) -> List<(Int, Text)> {
  var machine = Machine(), diary = Diary(), found = List<(Int, Text)>()
  for _ in 0..marbles { machine.load() }

  var entries = List<Int>()
  for _ in 0..50 * ticks_per_beat {
    if machine.advance(true) is some(intake) {
      if intake is not :empty { entries.push(machine.beat()) }
      for pattern in diary.record(machine.beat(), intake, machine.in_play()) {
        found.push((machine.beat(), pattern.digits()))
      }
    }

    while machine.aim() is some(aim) {
      turn = entries.find(aim.entered) else panic("the marble never went in")
      if exits.bytes.get(turn)?.to_digit(10) != aim.exit { break }
      _ = machine.tip()
    }
  }

  found
}

test "a pattern is credited when the last marble of its second round is back" {
  expect credits(3, "42342").is_empty()
  expect credits(3, "423423") == [(9, "423")]
  expect credits(3, "333") == [(6, "3")]
}

test "a short trip isn't read until the long one before it is back" {
  // The last 3 is back on beat 9, and the 5 before it on beat 10. Each completes two rounds.
  expect credits(4, "535353") == [(10, "53"), (10, "53")]
}

test "empty beats are part of a pattern" {
  // The sixth marble goes in on beat 8 and is back on 13, when the two gaps after it are read too.
  expect credits(3, "555555") == [(13, "55500")]
}

test "a pattern whose last marble clashes isn't credited" { expect credits(3, "3332").is_empty() }

test "marbles that spill by themselves make no pattern" {
  expect credits(9, "").is_empty()
  expect credits(9, "9999-9999").is_empty()
  expect credits(9, "999999999") == [(18, "9")]
}

test "a round of nine beats is remembered for long enough" {
  expect credits(1, "99") == [(19, "900000000")]
}

test "trips from before a clash don't count toward a pattern after it" {
  // The 4 clashes with the 3 behind it, and the spare marble takes the place of the one that's
  // lost.
  expect credits(4, "33433").is_empty()
  expect credits(4, "3343333") == [(10, "3")]
}

test "a pattern is judged by the marbles in play on its last beat, and not when it's read" {
  // The last 5 isn't back until beat 10. On beat 9 a fifth marble is fed in, or one is lost.
  expect credits(5, "53535") == [(10, "53")]
  expect credits(4, "5353532") == [(10, "53")]
}

test "the longest round is remembered while the longest trip holds up its reading" {
  expect credits(8, "978888888".repeat(2)) == [(26, "978888888")]
  expect credits(8, "788888889".repeat(2)) == [(27, "978888888")]
}
