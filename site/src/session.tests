import ./machine { Exit, ticks_per_beat, ticks_per_exit }

// Plays for some beats, and presses whenever `wants` approves of the trip that a press would start.
fn play(edit session: Session, beats: Int, wants: fn(Machine, Roller) -> Bool) -> List<Event> {
  var events = List<Event>()
  for _ in 0..beats * ticks_per_beat {
    if session.is_over() { break }
    events.append(session.advance())
    while session.machine.aim() is some(aim) and wants(session.machine, aim) {
      events.append(session.press())
    }
  }

  events
}

fn play_exit(edit session: Session, beats: Int, exit: Exit) -> List<Event> {
  play(edit session, beats, (_, aim) => aim.exit == exit)
}

test "ten catches in a row earn a fourth marble, which waits for a gap" {
  var session = Session.game()
  expect not play_exit(edit session, 12, 3).has(:earned_marble) and session.lamps == 9
  expect play_exit(edit session, 1, 3).has(:earned_marble) and session.lamps == 0

  _ = play_exit(edit session, 20, 3)
  expect session.machine.in_play() == 3 and session.machine.hopper.size == 1 and session.lamps == 0

  _ = play_exit(edit session, 6, 4)
  expect session.machine.in_play() == 4 and session.most_in_play == 4 and session.clashes == 0
}

test "an empty beat puts out one lamp" {
  var session = Session.game()
  _ = play_exit(edit session, 8, 3)
  expect session.lamps == 5

  // The marble that went in on beat 8 takes a 4, which leaves beat 11 empty.
  _ = play(edit session, 3, (_, aim) => aim.exit == (if aim.entered < 8 { 3 } else { 4 }))
  expect session.lamps == 6
}

test "a clash costs a marble and the whole run, and the game ends with one marble left" {
  var session = Session.game()
  _ = play(edit session, 12, (_, aim) => aim.exit == (if aim.entered == 8 { 4 } else { 3 }))
  expect session.lamps == 0 and session.machine.in_play() == 2 and not session.is_over()

  _ = play(edit session, 20, (machine, aim) => machine.is_booked(aim.due()) or aim.exit == 5)
  expect session.has_lost() and session.clashes == 2
}

test "neither doing nothing nor always waiting for the top exit gets anywhere" {
  var idle = Session.game(), timid = Session.game()
  expect play(edit idle, 100, (_, _) => false).all(event => event is :beat(_))
  expect not play_exit(edit timid, 100, 9).has(:earned_marble)
}

test "the game can be won by moving up an exit for each new marble" {
  var session = Session.game()
  _ = play(edit session, 200, (machine, aim) => aim.exit == machine.marble_count())
  expect session.has_won and session.clashes == 0 and session.most_in_play == 9
  expect session.credited.map(found => found.digits()) == ["3", "4", "5", "6", "7", "8", "9"]
}

test "a pattern that goes on is announced once" {
  var session = Session.game()
  expect play_exit(edit session, 30, 3).count(event => event is :credited(_)) == 1
}

test "whoever presses only for free beats never has a clash" (presses: List<u8>) {
  var session = Session.game()
  for count in presses[..min(presses.size, 60)] {
    for _ in 0..ticks_per_exit { _ = session.advance() }
    for _ in 0..count % 3 {
      if session.machine.aim() is some(aim) and not session.machine.is_booked(aim.due()) {
        _ = session.press()
      }
    }
  }

  expect session.clashes == 0 and session.machine.marble_count() >= first_marbles
}
