import ./names { classics }
import ./rule_helpers { parsed }

test "the juggler has as many balls as the pattern needs, and none of them jumps" {
  for pattern in classics + [parsed("999000000"), parsed("4233")] {
    var last = ball_positions(pattern, 0.0)
    expect last.size == pattern.marbles()
    for step in 1..600 {
      balls = ball_positions(pattern, F64(step) / 20.0)
      for at, ball in balls { expect ball.distance_to(last[at]) < 12.0 }
      last = balls
    }
  }
}

test "on each beat that has a throw, exactly one ball is in the hand whose turn it is" {
  for pattern in classics {
    for beat in 0..40 {
      hand = hand_position(beat, F64(beat))
      held = ball_positions(pattern, F64(beat)).count(ball => ball.distance_to(hand) < 0.01)
      expect held == (if pattern.trip_on(beat) == 0 { 0 } else { 1 })
    }
  }
}

test "in the W, the 4 comes down on its own side, the 2 is held, and the 3 crosses" {
  pattern = parsed("423")
  expect ball_positions(pattern, 1.5)[0].y < -100.0 and ball_positions(pattern, 3.0)[0].x > 0.0
  expect ball_positions(pattern, 1.5)[1] == hand_position(1, 1.5)
  expect ball_positions(pattern, 2.0)[2].x > 0.0 and ball_positions(pattern, 4.0)[2].x < 0.0
}
