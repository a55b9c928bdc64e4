import test_tabs { BrowserTab, css, wait }
import ./page_helpers {
  Ear, advice, figures, most_kept, open_page, press_all, start_game, tally, tip_by_click,
  wait_for_exit,
}
import ./speaker { Speaker }

with test_tabs, Speaker = Ear {}

fn rolling(tab: BrowserTab) -> Int { tab.count(css(".rollers .marble")) }

test "Space starts the game, and then tips one marble however long it's held" {
  tab = open_page()
  tab.press("space")
  wait_for_exit(tab, "6")
  tab.key_down("space")
  tab.key_repeat("space")
  tab.key_up("space")
  expect rolling(tab) == 1
}

test "Space still tips after another button has been clicked, and doesn't press that button" {
  tab = start_game()
  tab.click("New game")
  tab.click("Pause")
  tab.click("Resume")
  wait_for_exit(tab, "3")
  tab.press("space")
  expect rolling(tab) == 1 and not tab.is_visible("Paused")
}

test "the help pauses the game, and keys don't reach the machine behind it" {
  tab = start_game()
  wait_for_exit(tab, "3")
  press_all(tab, "? n p")
  wait(5s)
  expect tab.is_visible("Tip the highest marble")
  tab.press("escape")
  expect tab.is_visible("Paused") and tab.texts(css(".exit.current text")) == ["3"]
}

test "each pace has its own length of beat, and is remembered" {
  for (pace, beats) in [("Gentle", 5), ("Steady", 7), ("Brisk", 11)] {
    tab = open_page()
    tab.click(pace)
    tab.reload()
    tab.click("Play")
    wait(10_800ms)
    expect tab.count(css(".timeline .digit")) == beats
    tab.close()
  }
}

test "by hand, the screw waits, and rises one exit for each turn" {
  tab = start_game()
  tab.click("By hand")
  wait(5s)
  expect figures(tab).first() == "0 of 9" and advice(tab).starts_with("The screw is waiting")
  for _ in 0..5 { tab.click("Turn") }
  wait(5s)
  expect tab.texts(css(".exit.current text")) == ["4"]
}

test "by hand, quick presses wait for no animation" {
  tab = start_game()
  tab.click("By hand")
  press_all(tab, "right right right right right space space right right right space")
  expect tab.texts(css(".timeline .digit")) == ["4", "2", "3", "·"]
}

test "by hand, a lesson starts again by itself after a slip" {
  tab = open_page()
  tab.click("By hand")
  tab.click("Learn this one")
  press_all(tab, "right right right space")
  expect advice(tab).starts_with("Too early.")
  wait(10s)
  expect tab.count(css(".hopper .marble")) == 4 and advice(tab).starts_with("The screw is waiting")
}

test "a whole game can be won" {
  set_time_limit(120s)
  tab = start_game()
  tab.click("By hand")
  for marbles in 3..=9 {
    // A run needs 2n + 4 lamps, so the number of lamps tells when to move up an exit.
    while tab.count(css(".lamp")) == 2 * marbles + 4 and tab.is_enabled("Tip") {
      tab.press("right")
      wait(300ms)
      if tab.texts(css(".exit.current text")) == ["{marbles}"] { tab.press("space") }
    }
  }

  expect figures(tab) == ["9 of 9", "22 of 22", "420 at By hand"]
    and tab.texts(css(".found-count")) == ["7"]
  expect advice(tab) == "All nine marbles are in play, and there's no room for more."
  wait(1s)
  expect tab.is_visible("You kept 9 marbles going, with 0 clashes.")
  expect tally(tab) == ["Score 420", "0 of 6 requests met", "New best at By hand!"]
  expect tab.texts(css(".result li")) == [
    "The Cascade 3", "The Fountain 4", "Five Cascade 5", "Six Fountain 6", "Seven Cascade 7",
    "Eight Fountain 8", "Full House 9",
  ]

  tab.press("n")
  expect figures(tab) == ["0 of 9", "0 of 10", "420 at By hand"]
  expect most_kept(tab) == "You've kept 9 marbles going."
}

test "each exit chimes its own note, until the page is muted" {
  tab = open_page()
  wait(5s)
  tab.click("Play")
  tip_by_click(tab, "423")
  expect Speaker.chimes == [329.6, 261.6, 293.7]

  tab.press("m")
  tab.reload()
  tab.click("Play")
  tip_by_click(tab, "3")
  tab.click("Unmute")
  tip_by_click(tab, "4")
  expect Speaker.chimes[3..] == [329.6]
}

test "turning the sound on is enough to hear the opening demo" (by_key: Bool) {
  tab = open_page()
  tab.store(:local, "preferences", `{"is_sound_on": false}`)
  if by_key { tab.press("m") } else { tab.click("Unmute") }
  wait(5s)
  expect tab.is_visible("Mute") and not Speaker.chimes.is_empty()
}

test "the key that turns the screw by hand does nothing at any other pace" {
  tab = start_game()
  wait_for_exit(tab, "3")
  press_all(tab, "p right right right")
  expect tab.is_visible("Paused") and tab.texts(css(".exit.current text")) == ["3"]
}

test "a turn by hand that is still under way isn't carried into a new game" {
  tab = start_game()
  tab.click("By hand")
  press_all(tab, "right n")
  wait(1s)
  expect advice(tab).starts_with("The screw is waiting")
}

test "a demo carries on behind the help" {
  tab = open_page()
  press_all(tab, "? escape")
  expect not tab.is_visible("Paused")
}

test "a turn by hand that was cut short doesn't carry a later press past the exit that's lit" {
  tab = start_game()
  tab.click("By hand")
  press_all(tab, "right right right right right p")
  tab.click("Steady")
  tab.click("Resume")
  expect tab.texts(css(".exit.current text")) == ["3"]
  tab.press("space")
  expect tab.texts(css(".timeline .digit")) == ["3", "·"]
}

type Control = turn | tip | pause | by_hand | timed | moment

test "however the controls are mixed, only a turn by hand moves the screw at a stroke" (
  controls: [Control; 16],
) {
  set_time_limit(120s)
  tab = start_game()
  tab.click("By hand")
  press_all(tab, "right right right right")

  var is_by_hand = true
  for control in controls {
    (position, lit, rolled) =
      (screw_position(tab), tab.texts(css(".exit.current text")), rolling(tab))
    was_paused = tab.is_visible("Paused")
    match control {
      :turn => tab.press("right")
      :tip => tab.press("space")
      :pause => tab.press("p")
      :by_hand => tab.click("By hand")
      :timed => tab.click("Steady")
      :moment => wait(100ms)
    }

    if control is :by_hand | :timed { is_by_hand = control == :by_hand }
    may_move = if control == :moment {
      not was_paused
    } else {
      is_by_hand and control is :turn | :tip
    }

    if not may_move { expect screw_position(tab) == position }

    // At a timed pace, a press tips one marble just if an exit is lit, and at that exit.
    if control == :tip and not is_by_hand and not was_paused {
      expect rolling(tab) == rolled + lit.size
      if not lit.is_empty() { expect latest_exit(tab) == lit.first() }
    }
  }
}

fn screw_position(tab: BrowserTab) -> Text? { tab.attribute(css(".timeline > g"), "transform") }

fn latest_exit(tab: BrowserTab) -> Text? {
  tab.texts(css(".timeline .digit")).last_where(digit => digit != "·" and digit != "0")
}
