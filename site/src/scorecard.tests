fn parsed(digits: Str) -> Pattern { Pattern.parse(digits) else panic("not a pattern") }

// The score after each of these patterns is credited.
fn scores(patterns: Str) -> List<Int> {
  var card = Scorecard(), totals = List<Int>()
  for digits in patterns.words() {
    card.add(parsed(digits))
    totals.push(card.score())
  }

  totals
}

test "a pattern is worth ten for each marble, times its different digits" {
  for (digits, points) in [("3", 30), ("330", 40), ("423", 90), ("53444", 120), ("9", 90)] {
    expect worth(parsed(digits)) == points
  }
}

test "a pattern counts once, from whichever start" {
  expect scores("4233 3 3342 3") == [90, 120, 120, 120]
}

test "only the three worth most count, for each number of marbles" {
  expect scores("3 60 4233 42333") == [30, 90, 180, 240]
  expect scores("4233 42333 423333 3 4440 4 330") == [90, 180, 270, 270, 270, 310, 350]
}

test "a pattern that has been pushed out doesn't count again" {
  expect scores("3 60 4440 4233 3") == [30, 90, 150, 210, 210]
}
