import ./rule_helpers { fills_every_beat, parsed, play }

fn beat_ms(pace: Pace, session: Session) -> Text {
  (F64(ticks_per_beat) / pace.ticks_per_ms(session)).to_fixed(0)
}

test "a game quickens with each new marble" {
  var game = Session.game()
  expect beat_ms(:steady, game) == "1400"
  while game.machine.in_play() < 5 { _ = play(edit game, 1, fills_every_beat) }
  expect beat_ms(:steady, game) == "1232"
}

test "a demo keeps its pace however many marbles it has, and doesn't wait for a hand" {
  demo = Session.demo(parsed("9"))
  expect beat_ms(:steady, demo) == "1400" and not Pace.by_hand.waits_for_hand(demo)
}

test "by hand is easiest, and then Gentle, Steady and Brisk" {
  order: List<Pace> = [:by_hand, :gentle, :steady, :brisk]
  for at, pace in order {
    for harder in order[at..] {
      expect easier(pace, harder) == pace and easier(harder, pace) == pace
    }
  }
}
