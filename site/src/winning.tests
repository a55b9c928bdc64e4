// Whole games that are won, by plain juggling or by obeying the star.
import test_tabs { BrowserTab, css, wait }
import ./coach { advise }
import ./machine { lowest_exit, ticks_per_exit }
import ./pattern { Pattern }
import ./page_helpers {
  Ear, advice, figures, has_scrolled, is_in_view, most_kept, open_page, start_game, tally,
  wait_for_end,
}
import ./requests { first_requests, lists, requests_after }
import ./session { Session }
import ./speaker { Speaker }

test "a whole game can be won" with test_tabs, Speaker = Ear {} {
  set_time_limit(120s)
  tab = start_game()
  tab.click("By hand")
  for marbles in 3..=9 {
    // A run needs 2n + 4 lamps, so the number of lamps tells when to move up an exit.
    while tab.count(css(".lamp")) == 2 * marbles + 4 and tab.is_enabled("Tip") {
      tab.press("right")
      wait(300ms)
      if tab.texts(css(".exit.current text")) == ["{marbles}"] { tab.press("space") }
    }
  }

  expect figures(tab) == ["9 of 9", "22 of 22", "420 at By hand"]
    and tab.texts(css(".found-count")) == ["7"]
  expect advice(tab) == "All nine marbles are in play, and there's no room for more."
  wait(1s)
  expect tab.is_visible("You kept 9 marbles going, with 0 clashes.")
  expect tally(tab) == ["Score 420", "0 of 6 requests met", "New best at By hand!"]
  expect tab.texts(css(".result li")) == [
    "The Cascade 3", "The Fountain 4", "Five Cascade 5", "Six Fountain 6", "Seven Cascade 7",
    "Eight Fountain 8", "Full House 9",
  ]

  tab.press("n")
  expect figures(tab) == ["0 of 9", "0 of 10", "420 at By hand"]
  expect most_kept(tab) == "You've kept 9 marbles going."
}

// A player who obeys the star takes the lowest open exit if there's none.
fn is_time_to_press(game: Session) -> Bool {
  aim = game.machine.aim() else return false
  game.takes_presses()
    and aim.exit == (advise(game, false).exit else game.machine.first_open_exit(lowest_exit))
}

fn turn(edit game: Session, ticks: Int) {
  for _ in 0..ticks {
    if not game.is_over() { _ = game.advance() }
  }
}

// Tips just as each marble comes level with its exit. Also returns the keys that do that by hand.
fn obey(requests: [Pattern]) -> (Session, List<Text>) {
  var game = Session.game(requests.list()), keys = List<Text>()
  while not game.is_over() {
    turn(edit game, ticks_per_exit)
    keys.push("right")
    while is_time_to_press(game) {
      _ = game.press()
      keys.push("space")
    }
  }

  (game, keys)
}

test "obeying the star scores 1860, and 1750 with the requests that come next" {
  expect obey(first_requests).0.scorecard.score() == 1860
  expect obey(requests_after(first_requests)).0.scorecard.score() == 1750
}

// Wins a game on the page, and returns each request that it showed.
fn win(tab: BrowserTab, requests: [Pattern]) -> List<Text> {
  var shown = List<Text>()
  tab.click("Play")
  for at, key in obey(requests).1 {
    tab.press(key)
    if at % 10 == 0 {
      shown.push_unique(tab.texts(css(".request .digits")).join(""))
    }
  }

  wait(2s)
  shown.filter(digits => not digits.is_empty())
}

test "after a win with all six requests, the next game has six more, and a lower score is no best"
    with test_tabs, Speaker = Ear {} {
  set_time_limit(300s)
  tab = open_page()
  tab.click("By hand")
  expect win(tab, first_requests) == ["423", "534", "645", "756", "86", "97"]
  expect tally(tab) == ["Score 1860", "6 of 6 requests met", "New best at By hand!"]

  tab.reload()
  expect win(tab, requests_after(first_requests)) == ["42", "53", "64", "75", "975", "97"]
  expect tally(tab) == ["Score 1750", "6 of 6 requests met"]
  expect figures(tab).last() == "1860 at By hand"
}

test "in a narrow window, a win stays in view and quiet, however often Space is pressed after it"
    with test_tabs, Speaker = Ear {} {
  set_time_limit(300s)
  tab = open_page()
  tab.resize(720, 790)
  tab.click("By hand")
  tab.click("Play")
  keys = obey(first_requests).1
  for at, key in keys {
    tab.press(key)
    if at == keys.find("space") {
      tab.click("New game")
      tab.click("Keep my game")
    }
  }

  wait_for_end(tab)
  heard = Speaker.notes.size
  for _ in 0..3 {
    tab.press("space")
    wait(1s)
  }

  expect tab.is_visible("Bravo!") and tally(tab)[..2] == ["Score 1860", "6 of 6 requests met"]
  expect not has_scrolled(tab) and is_in_view(tab, ".result", 720, 790)
  expect not Speaker.notes[heard..].any(note => note.voice == :knock)
}

fn every_set_of_requests() -> List<List<Pattern>> {
  var sets: List<List<Pattern>> = [[]]
  for list in lists {
    sets = sets.flat_map(set => list.map(request => set + [request]))
  }

  sets
}

// An exit is lit from a little before its marble is level until a little after, and the coach can
// change its mind in between, when a beat starts. So this follows every choice of how many presses
// come before that. Games that have come to the same place are followed only once.
test "obeying the star meets all six requests and wins without a clash, however the presses are timed" {
  set_time_limit(300s)
  sets = every_set_of_requests()
  expect sets.size == 144
  for requests in sets {
    var games = [Session.game(requests)].list()
    turn(edit games[0], ticks_per_exit / 2)
    while not games.is_empty() {
      var next = Map<Text, Session>()
      for start in games {
        var early = copy start
        loop {
          var game = copy early
          turn(edit game, ticks_per_exit / 2)
          while is_time_to_press(game) { _ = game.press() }
          turn(edit game, ticks_per_exit / 2)

          expect game.clashes == 0 and not game.machine.is_clash_coming()
          expect game.machine.rollers.all(roller => not roller.has_spilled)
            and game.machine.beat() < 200
          if game.is_over() {
            expect game.has_won and game.scorecard.met_count() == 6
          } else {
            next[place_of(game)] = game
          }

          if not is_time_to_press(early) { break }
          _ = early.press()
        }
      }

      games = next.values()
    }
  }
}

// All that the rest of a game depends on, among games that have run for equally long.
fn place_of(game: Session) -> Text {
  rolling = game.machine.rollers.map(roller => "{roller.entered}>{roller.exit}")
  caught =
    game.diary.lines.map(line => if line.fate is :caught(marble) { "{marble.exit}" } else { "-" })
  counts =
    "{game.lamps} {game.machine.in_play()} {game.machine.hopper.size} {game.scorecard.met_count()}"
  "{rolling.join(" ")} {caught.join("")} {counts}"
}
