import ./machine { Exit, ticks_per_beat, ticks_per_exit }
import ./names { classics }
import ./rule_helpers { fills_every_beat, follows_cue, parsed, play, play_to_end }

fn play_exit(edit session: Session, beats: Int, exit: Exit) -> List<Event> {
  play(edit session, beats, (_, aim) => aim.exit == exit)
}

test "ten catches in a row earn a fourth marble, which waits for a gap" {
  var session = Session.game()
  expect not play_exit(edit session, 12, 3).has(:earned_marble) and session.lamps == 9
  expect play_exit(edit session, 1, 3).has(:earned_marble) and session.lamps == 0

  _ = play_exit(edit session, 20, 3)
  expect session.machine.in_play() == 3 and session.machine.hopper.size == 1 and session.lamps == 0

  _ = play_exit(edit session, 6, 4)
  expect session.machine.in_play() == 4 and session.most_in_play == 4 and session.clashes == 0
}

test "an empty beat puts out one lamp" {
  var session = Session.game()
  _ = play_exit(edit session, 8, 3)
  expect session.lamps == 5

  // The marble that went in on beat 8 takes a 4, which leaves beat 11 empty.
  _ = play(edit session, 3, (_, aim) => aim.exit == (if aim.entered < 8 { 3 } else { 4 }))
  expect session.lamps == 6
}

test "a clash costs a marble and the whole run, and the game ends with one marble left" {
  var session = Session.game()
  _ = play(edit session, 12, (_, aim) => aim.exit == (if aim.entered == 8 { 4 } else { 3 }))
  expect session.lamps == 0 and session.machine.in_play() == 2 and not session.is_over()

  _ = play(edit session, 20, (game, aim) => game.machine.is_booked(aim.due()) or aim.exit == 5)
  expect session.has_lost() and session.clashes == 2
}

test "neither doing nothing nor always waiting for the top exit gets anywhere" {
  var idle = Session.game(), timid = Session.game()
  expect play(edit idle, 100, (_, _) => false).all(event => event is :beat(_))
  expect not play_exit(edit timid, 100, 9).has(:earned_marble)
}

test "the game can be won by moving up an exit for each new marble" {
  var session = Session.game()
  play_to_end(edit session, fills_every_beat)
  expect session.has_won and session.clashes == 0 and session.most_in_play == 9
  expect session.patterns.map(found => found.digits()) == ["3", "4", "5", "6", "7", "8", "9"]
}

test "a pattern that goes on is announced once" {
  var session = Session.game()
  expect play_exit(edit session, 30, 3).count(event => event is :credited(_)) == 1
}

test "whoever presses only for free beats never has a clash" (presses: List<u8>) {
  var session = Session.game()
  for count in presses[..min(presses.size, 60)] {
    for _ in 0..ticks_per_exit { _ = session.advance() }
    for _ in 0..count % 3 {
      if session.machine.aim() is some(aim) and not session.machine.is_booked(aim.due()) {
        _ = session.press()
      }
    }
  }

  expect session.clashes == 0 and session.machine.marble_count() >= first_marbles
}

test "every pattern in the book can be learned, and is credited as its last lamp is lit" {
  for pattern in classics + [parsed("900000000"), parsed("4233")] {
    var lesson = Session.lesson(pattern)
    while lesson.lamps < lesson.lamp_count() {
      expect lesson.patterns.is_empty() and lesson.machine.beat() < 30
      expect not play(edit lesson, 1, follows_cue).has(:slipped)
    }

    expect lesson.patterns == [pattern] and not lesson.is_over()
    expect lesson.machine.in_play() == pattern.marbles()
  }
}

test "a demo plays its pattern, ignores presses, and earns the player nothing" {
  for pattern in classics {
    var demo = Session.demo(pattern)
    expect demo.patterns == [pattern]
    for _ in 0..10 * ticks_per_beat {
      expect demo.advance().all(event => event is :tipped(_) | :beat(:caught(_) | :empty))
      expect demo.press().is_empty()
    }
  }
}

test "a lesson starts again after a marble is tipped too early" {
  var lesson = Session.lesson(parsed("423"))
  expect play_exit(edit lesson, 2, 3).has(:slipped)
  expect lesson.slip?.wanted == 4 and lesson.slip?.was_early == true and lesson.cue() is none
  _ = play(edit lesson, 2, follows_cue)
  expect lesson.slip is none and lesson.machine.hopper.size == 3
  expect play(edit lesson, 10, follows_cue).has(:credited(parsed("423")))
}

test "a marble that is carried past its exit is a slip, even at the top" {
  for (digits, wanted, beats) in [("3", 3, 3), ("97", 9, 6)] {
    var lesson = Session.lesson(parsed(digits))
    expect play(edit lesson, beats, (_, _) => false).count(event => event is :slipped) == 1
    expect lesson.slip?.wanted == wanted and lesson.slip?.was_early == false
  }
}

test "a press that's too late is a slip, even before the screw has moved on" {
  // No lesson that a player can reach allows this. In 744, the first 4 is stuck behind the 7.
  var lesson = Session.lesson(parsed("744"))
  while lesson.machine.aim()?.exit != 7 { _ = lesson.advance() }
  expect not lesson.press().has(:slipped) and lesson.machine.aim()?.exit == 5
  expect lesson.press().has(:slipped)
  expect lesson.slip?.wanted == 4 and lesson.slip?.was_early == false
}

test "a game that is over keeps its result, and takes no more presses" {
  var session = Session.game()
  play_to_end(edit session, fills_every_beat)
  for _ in 0..20 * ticks_per_beat {
    _ = session.advance()
    expect session.press().is_empty() and session.has_won and session.lamps == 22
  }
}

// Gives each marble in turn the next of these exits, and lets it spill once they've run out.
// Returns the game, and how many lamps were lit after each beat.
fn play_exits(exits: Str, beats: Int) -> (Session, List<Int>) {
  var session = Session.game(), lamps = List<Int>(), turn = 0
  for _ in 0..beats {
    _ = play(edit session, 1, (_, aim) => {
      is_next = exits.bytes.get(turn)?.to_digit(10) == aim.exit
      if is_next { turn += 1 }
      is_next
    })

    lamps.push(session.lamps)
  }

  (session, lamps)
}

test "the catch of a spilled marble neither lights a lamp nor puts one out" {
  // Six empty beats follow the ninth catch, and then the three spilled marbles come back.
  (_, lamps) = play_exits("333333333", 22)
  expect lamps[11..] == [9, 8, 7, 6, 5, 4, 3, 3, 3, 3, 2]
}

test "the first run doesn't begin until all three marbles are in" {
  // Two marbles are caught on beats 3 to 5, while the third waits for the gap on beat 6.
  (_, lamps) = play_exits("222333", 9)
  expect lamps == [0, 0, 0, 0, 0, 0, 1, 2, 3]
}

test "the clash that loses a game puts out its lamps too, and they stay out" {
  // All three marbles come back on beat 15, while seven lamps are lit.
  (session, lamps) = play_exits("333333333543", 40)
  expect session.has_lost() and lamps[13] == 7
  expect lamps[14..].all(lit => lit == 0)
}

test "a lost game lights no lamp, even for a catch" {
  // A real game's last marble can only spill, so this one is tipped by hand.
  var session = Session { mode: :game, machine: loaded(1) }
  for _ in 0..2 * ticks_per_beat { _ = session.advance() }
  marble = session.machine.tip() else panic("no marble is beside an exit")
  for _ in 0..2 * ticks_per_beat { _ = session.advance() }
  expect session.diary.lines[0].fate == :caught(marble) and session.lamps == 0
}

test "a won game keeps its full row of lamps through a clash that was already on its way" {
  // The game is won on beat 139, and the 8 meets the 9 ahead of it on beat 142.
  var session = Session.game()
  _ = play(edit session, 139, (game, aim) => {
    aim.exit == (if aim.entered == 134 { 8 } else { game.machine.marble_count() })
  })

  for _ in 0..3 * ticks_per_beat { _ = session.advance() }
  expect session.has_won and session.machine.marble_count() == 8 and session.clashes == 0
  expect session.lamps == 22 and session.lamp_count() == 22
}

test "a lesson's lamps stay full until a slip, and its pattern outlasts the fresh start" {
  var lesson = Session.lesson(parsed("423"))
  _ = play(edit lesson, 40, follows_cue)
  expect lesson.lamps == 6 and lesson.lamp_count() == 6

  // The marble from beat 40 wants exit 4.
  expect play_exit(edit lesson, 1, 2).has(:slipped) and lesson.lamps == 0
  _ = play(edit lesson, 2, follows_cue)
  expect lesson.machine.beat() == 0 and lesson.patterns == [parsed("423")]
}

test "a demo tips each marble just as it comes level with its exit" {
  var demo = Session.demo(parsed("534"))
  tips = play(edit demo, 3, (_, _) => false).filter_map(event => {
    if event is :tipped(marble) { marble.tipped_at - marble.entered * ticks_per_beat } else { none }
  })

  expect tips.sorted() == [2 * ticks_per_exit, 3 * ticks_per_exit, 4 * ticks_per_exit]
}

// A marble can't take exit 1, or leave the screw before one that's above it.
fn suits_the_screw(pattern: Pattern) -> Bool {
  for beat, trip in pattern.trips {
    for later in 1..=4 {
      next = pattern.trip_on(beat + later)
      if trip == 1 or 0 < next < trip - 2 * later { return false }
    }
  }

  true
}

test "every pattern of up to four beats that a player could invent has a lesson that earns it" {
  rounds = List.filled_by(10_000, number => "{number}")
  patterns =
    Set.of(rounds.filter_map(digits => Pattern.parse(digits))).keys().filter(suits_the_screw)
  expect patterns.has(parsed("4233")) and not patterns.has(parsed("744"))
  for pattern in patterns {
    var lesson = Session.lesson(pattern)
    expect not play(edit lesson, 20, follows_cue).has(:slipped)
    expect lesson.patterns == [pattern] and lesson.lamps == lesson.lamp_count()
    expect Pattern.parse(pattern.digits()) == pattern
  }
}

test "plain juggling scores each new number of marbles" {
  var session = Session.game(), scores = List<Int>()
  while not session.is_over() {
    _ = play(edit session, 1, fills_every_beat)
    scores.push_unique(session.scorecard.score())
  }

  expect scores == [0, 30, 70, 120, 180, 250, 330, 420]
}

test "the beat that ends a game is the last that can score" {
  // Three spills put the win off until beat 142, and leave Full House to the marbles after them.
  for (last_spill, score) in [(124, 420), (125, 330)] {
    var session = Session.game()
    play_to_end(edit session, (game, aim) => {
      fills_every_beat(game, aim) and not [112, 120, last_spill].has(aim.entered)
    })

    expect session.has_won and session.machine.beat() == 142
    for _ in 0..ticks_per_beat { _ = session.advance() }
    expect session.patterns.has(parsed("9")) and session.scorecard.score() == score
  }
}

test "lessons and demos never score or meet a request" {
  var lesson = Session.lesson(parsed("423"))
  events = play(edit lesson, 10, follows_cue)
  expect events.has(:credited(parsed("423"))) and not events.any(event => event is :met_request(_))
  expect lesson.request() is none
  expect lesson.scorecard.score() == 0 and Session.demo(parsed("423")).scorecard.score() == 0
}

test "a pattern that's pushed out of the best three, or credited again, scores no more" {
  exits = "333" + "4242" + "3423".repeat(3) + "423" + "3".repeat(20)
  for (beat, score) in [
    (5, 0), (6, 30), (9, 30), (10, 90), (13, 90), (14, 280), (17, 280), (18, 340), (40, 340),
  ] {
    expect play_exits(exits, beat).0.scorecard.score() == score
  }

  (session, _) = play_exits(exits, 40)
  expect session.patterns.last_items(2) == [parsed("423"), parsed("3")]
}

test "the request is for the marbles in play, except while the first three are going in" {
  // Two marbles take every beat up to 5, and the third gets in on beat 6.
  requests = List.filled_by(7, beat => play_exits("222333", beat).0.request()?.digits() else "-")
  expect requests == ["423", "423", "423", "-", "-", "-", "423"]
}
