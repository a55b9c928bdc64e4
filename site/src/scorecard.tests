import ./rule_helpers { parsed }

// The score after each of these patterns is credited.
fn scores(patterns: Str, requests: List<Pattern> = []) -> List<Int> {
  var card = Scorecard(requests), totals = List<Int>()
  for digits in patterns.words() {
    _ = card.add(parsed(digits))
    totals.push(card.score())
  }

  totals
}

test "a pattern is worth ten for each marble, times its different digits" {
  for (digits, points) in [("3", 30), ("330", 40), ("423", 90), ("53444", 120), ("9", 90)] {
    expect worth(parsed(digits)) == points
  }
}

test "a pattern counts once, from whichever start" {
  expect scores("4233 3 3342 3") == [90, 120, 120, 120]
}

test "only the three worth most count, for each number of marbles" {
  expect scores("3 60 4233 42333") == [30, 90, 180, 240]
  expect scores("4233 42333 423333 3 4440 4 330") == [90, 180, 270, 270, 270, 310, 350]
}

test "a pattern that has been pushed out doesn't count again" {
  expect scores("3 60 4440 4233 3") == [30, 90, 150, 210, 210]
}

test "a request adds 100 once, even if its pattern isn't among the best three" {
  expect scores("423 3 423", requests: [parsed("423")]) == [190, 220, 220]
  expect scores("4233 42333 423 42 42", requests: [parsed("42")]) == [90, 180, 270, 370, 370]
}

test "a request stays met when its pattern is pushed out" {
  expect scores("42 4233 42333 423", requests: [parsed("42")]) == [160, 250, 340, 370]
}
