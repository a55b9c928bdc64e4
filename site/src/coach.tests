import test_tabs { BrowserTab, css, wait }
import ./machine { ticks_per_exit }
import ./page_helpers {
  Ear, advice, figures, request, score, start_game, tip_by_click, tip_by_space, wait_for_beat,
  wait_for_exit,
}
import ./rule_helpers { play_and_look }
import ./speaker { Speaker }

const opening_advice = "Tip each marble as it reaches exit 3. That's one press on every beat."

// Plays a game in which `wanted` chooses each exit from the beat on which the marble went in, or
// else leaves it to the exit that fills every beat. `look` sees the game after each press, and
// whenever a beat starts or another exit lights up.
fn game_after(beats: Int, wanted: fn(Int) -> Int?, look: fn(Session)) -> Session {
  var game = Session.game()
  play_and_look(
    edit game,
    beats,
    (now, aim) => aim.exit >= (wanted(aim.entered) else now.machine.marble_count()),
    (now, events) => if not events.is_empty() or now.machine.tick % (ticks_per_exit / 2) == 0 {
      look(now)
    },
  )

  game
}

test "the coach doesn't say that nine are in play after a clash that follows a win" {
  // The game is won on beat 139, and the 8 meets the 9 ahead of it on beat 142.
  game = game_after(142, beat => if beat == 134 { 8 } else { none }, _ => {})
  expect game.has_won and game.machine.in_play() == 8
  expect advise(game, false).text == "You had already won, so a clash doesn't count."
}

test "the coach says how many marbles a clash of three has cost" {
  // With four marbles in play, a 5, a 4 and a 3 all come back on beat 25.
  game = game_after(25, beat => if 20 <= beat <= 22 { 25 - beat } else { none }, _ => {})
  expect game.most_in_play == 4 and game.machine.marble_count() == 2
  expect advise(game, false).text == "Clash! 2 marbles are lost. Let the crossed-out exits go by."
}

// Each game is clean up to a beat, which is early, in its middle or just before it's won.
test "whenever the coach counts marbles, it counts them rightly" (offsets: [u8; 8]) {
  set_time_limit(120s)
  for clean_beats in [0, 20, 50, 133] {
    var marbles = first_marbles, lost = 0
    _ = game_after(
      clean_beats + 20,
      beat => offsets.get(beat - clean_beats - 1).map(offset => 2 + Int(offset) % 8),
      game => {
        if game.machine.marble_count() < marbles { lost = marbles - game.machine.marble_count() }
        marbles = game.machine.marble_count()

        text = advise(game, false).text
        if text.contains("nine") { expect game.machine.in_play() == 9 }
        if text.contains("lost") {
          expect text.contains(if lost == 1 { "A marble is" } else { "{lost} marbles are" })
        }

        if text.contains("One marble") { expect marbles == 1 }
        if text.contains("A new marble") { expect not game.machine.hopper.is_empty() }
      },
    )
  }
}

// "Tip by exit 9" sets a limit, and "Exit 4 fills every beat" states a fact, so neither counts.
fn exit_to_take(text: Str) -> Int? {
  (before, some(after)) = text.cut_text(" exit ") else return none
  if before.ends_with(" by") { none } else { after[0].to_digit(10) }
}

// Tries it: waits for the highest marble to reach the exit, and tips it there.
fn can_be_obeyed(take game: Session, exit: Int) -> Bool {
  if game.machine.riders.is_empty() { return true }
  while (game.machine.aim()?.exit else 0) < exit { _ = game.advance() }
  game.press().first() is some(:tipped(marble))
    and marble.exit == exit
    and not game.machine.is_clash_coming()
}

// An offset of 8 lets a marble spill.
test "whatever exit the coach tells the player to take, they can take it safely" (
  offsets: [u8; 8],
) {
  set_time_limit(120s)
  for clean_beats in [0, 10, 26, 50] {
    _ = game_after(
      clean_beats + 16,
      beat => offsets.get(beat - clean_beats - 1).map(offset => 2 + Int(offset) % 9),
      game => {
        told = advise(game, false)
        named = exit_to_take(told.text)
        if told.text.starts_with("Follow the star") {
          expect told.exit is not none and named is none
        } else {
          expect told.exit.map(exit => Int(exit)) == named and told.presses == 1
        }

        if told.exit is some(exit) { expect can_be_obeyed(game, exit) }
      },
    )
  }
}

fn star(tab: BrowserTab) -> Text {
  tab.attribute(css(".cue"), "data-exit") else panic("the star isn't on an exit")
}

test "the coach follows a marble that has gone past exit 3" with test_tabs, Speaker = Ear {} {
  tab = start_game()
  wait_for_exit(tab, "5")
  expect advice(tab) == "Tip this marble at exit 5." and star(tab) == "5"

  wait(300ms)  // The marble is now about level with the exit.
  tab.click("Tip")
  expect tab.texts(css(".exit.current text")) == ["3"]
  expect advice(tab) == opening_advice and star(tab) == "3"
}

test "the coach steers round exit 3 while it's crossed out" with test_tabs, Speaker = Ear {} {
  tab = start_game()
  tip_by_click(tab, "4")
  expect tab.texts(css(".exit.booked text")) == ["3"]
  expect advice(tab) == "Tip this marble at exit 4." and star(tab) == "4"

  for exit in "44333".chars {
    expect star(tab) == "{exit}"
    tip_by_click(tab, star(tab))
  }

  // The timeline has a digit for each beat so far.
  while tab.count(css(".timeline .digit")) < 10 {
    expect tab.count(css(".placard")) == 0 and star(tab) == "3"
    if tab.texts(css(".exit.current text")) == ["3"] { tab.click("Tip") }
    wait(100ms)
  }

  expect tab.texts(css(".placard")) == ["The Cascade 3"] and figures(tab).first() == "3 of 9"
}

test "the coach makes room for a new marble without a clash" with test_tabs, Speaker = Ear {} {
  set_time_limit(120s)
  tab = start_game()
  tip_by_click(tab, "333333333333")
  wait(500ms)
  expect tab.count(css(".timeline .digit")) == 13
  expect advice(tab) == "A new marble is waiting for an empty beat. Move up to exit 4 to make one."

  tip_by_click(tab, "5")
  expect tab.texts(css(".exit.booked text")).has("4")
  expect advice(tab) == "Tip this marble at exit 5." and star(tab) == "5"

  tip_by_click(tab, "55")
  expect figures(tab).first() == "4 of 9" and tab.count(css(".coming.clash")) == 0
}

const follow_the_w = "Follow the star for The W, 423."

// Tips where the star is, once for each of these stars, which are written as "4×2" or "3".
fn obey(tab: BrowserTab, stars: Str) {
  for expected in stars.words() {
    expect star(tab) + tab.texts(css(".cue text")).join("") == expected
    tip_by_space(tab, star(tab))
  }
}

test "the star leads to the request, and counts presses that come together"
    with test_tabs, Speaker = Ear {} {
  set_time_limit(120s)
  tab = start_game()
  tip_by_space(tab, "33333")
  wait_for_beat(tab, 6)
  expect score(tab) == "30" and request(tab) == "The W 423" and advice(tab) == follow_the_w

  obey(tab, "4×2 2 3 4×2 2 3")
  expect score(tab) == "30" and advice(tab) == follow_the_w
  wait_for_beat(tab, 13)
  expect score(tab) == "220" and request(tab) == "The W 423 ✓" and advice(tab) != follow_the_w
}

test "a waiting marble is put off while the request is under way" with test_tabs, Speaker = Ear {} {
  set_time_limit(120s)
  tab = start_game()
  tip_by_space(tab, "3333333333" + "42")
  wait_for_beat(tab, 13)
  expect tab.count(css(".hopper .marble")) == 1 and advice(tab) == follow_the_w

  obey(tab, "3 4×2 2 3")
  wait_for_beat(tab, 18)
  expect score(tab) == "220" and request(tab) == "The W 423 ✓"

  obey(tab, "4 4")
  wait_for_beat(tab, 21)
  expect figures(tab).first() == "4 of 9" and request(tab) == "Leapfrog 534"
}

test "spills show on the timeline, but score nothing and break the way to the request"
    with test_tabs, Speaker = Ear {} {
  set_time_limit(120s)
  tab = start_game()
  tip_by_space(tab, "333423")
  wait_for_beat(tab, 14)
  expect tab.texts(css(".timeline .digit")).join("") == "33342399900000"
  expect score(tab) == "30" and tab.count(css(".cue")) == 0

  wait_for_beat(tab, 18)
  expect score(tab) == "30" and advice(tab) == follow_the_w
  expect star(tab) == "5" and tab.texts(css(".cue text")) == ["×2"]
}

// The coach's words at the end of some beats, in which each marble takes the next of these exits.
fn advice_after(exits: Str, beats: Int) -> Text {
  game = game_after(beats, beat => exits.bytes.get(beat - 1)?.to_digit(10) else 10, _ => {})
  advise(game, false).text
}

test "warnings and the opening advice come before a request, and a waiting marble may too" {
  waiting = "A new marble is waiting for an empty beat. Move up to exit 4 to make one."
  for (exits, beats, text) in [
    ("42342", 6, opening_advice),
    ("333333", 6, follow_the_w),
    ("33333343", 9, "Two marbles are heading for the same beat!"),
    ("333333", 12, "Catches don't count if a marble spills over the top. Tip by exit 9."),
    ("423423423", 9, "Exit 3 fills every beat. Mix in higher and lower ones to find new patterns."),
    ("3333333333333", 13, waiting),
    ("33333333423333", 13, waiting),
    ("33333333342333", 13, follow_the_w),
    ("33333333342333", 14, waiting),
  ] {
    expect advice_after(exits, beats) == text
  }
}
