import ./machine { ticks_per_beat }

// Plays a game in which `wanted` chooses each exit from the beat on which the marble went in, or
// else leaves it to the exit that fills every beat. `look` sees the game after each beat.
fn play(beats: Int, wanted: fn(Int) -> Int?, look: fn(Session)) -> Session {
  var game = Session.game()
  for _ in 0..beats * ticks_per_beat {
    if not game.advance().is_empty() { look(game) }
    while game.takes_presses() and game.machine.aim() is some(aim) {
      if aim.exit < (wanted(aim.entered) else game.machine.marble_count()) { break }
      _ = game.press()
    }
  }

  game
}

test "the coach doesn't say that nine are in play after a clash that follows a win" {
  // The game is won on beat 139, and the 8 meets the 9 ahead of it on beat 142.
  game = play(142, beat => if beat == 134 { 8 } else { none }, _ => {})
  expect game.has_won and game.machine.in_play() == 8
  expect advise(game, false).text == "You had already won, so a clash doesn't count."
}

test "the coach says how many marbles a clash of three has cost" {
  // With four marbles in play, a 5, a 4 and a 3 all come back on beat 25.
  game = play(25, beat => if 20 <= beat <= 22 { 25 - beat } else { none }, _ => {})
  expect game.most_in_play == 4 and game.machine.marble_count() == 2
  expect advise(game, false).text == "Clash! 2 marbles are lost. Let the crossed-out exits go by."
}

// Each game is clean up to a beat, which is early, in its middle or just before it's won.
test "whenever the coach counts marbles, it counts them rightly" (offsets: [u8; 8]) {
  set_time_limit(120s)
  for clean_beats in [0, 20, 50, 133] {
    var marbles = first_marbles, lost = 0
    _ = play(
      clean_beats + 20,
      beat => offsets.get(beat - clean_beats - 1).map(offset => 2 + Int(offset) % 8),
      game => {
        if game.machine.marble_count() < marbles { lost = marbles - game.machine.marble_count() }
        marbles = game.machine.marble_count()

        text = advise(game, false).text
        if text.contains("nine") { expect game.machine.in_play() == 9 }
        if text.contains("lost") {
          expect text.contains(if lost == 1 { "A marble is" } else { "{lost} marbles are" })
        }

        if text.contains("One marble") { expect marbles == 1 }
        if text.contains("A new marble") { expect not game.machine.hopper.is_empty() }
      },
    )
  }
}
