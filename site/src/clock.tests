// When the screw turns: by itself, by hand, or not at all while it's paused.
import test_tabs { BrowserTab, css, open_blank_tab, wait }
import ./page_helpers {
  Ear, advice, figures, lose, open_page, press_all, rolling, start_game, tally, tip_by_space,
  wait_for_card, wait_for_exit,
}
import ./speaker { Speaker }

with test_tabs, Speaker = Ear {}

test "a paused machine stands still, and the press that restarts it tips nothing" {
  tab = start_game()
  wait_for_exit(tab, "3")
  tab.click("Pause")
  wait(10s)
  expect tab.is_visible("Paused") and tab.texts(css(".exit.current text")) == ["3"]
  tab.click("Tip")
  expect not tab.is_visible("Paused") and tab.count(css(".rollers .marble")) == 0
  wait_for_exit(tab, "4")
}

test "a finished game can be paused behind its card, and the next one isn't paused" {
  set_time_limit(120s)
  tab = start_game()
  tip_by_space(tab, "333")
  lose(tab)
  (card, position) = (wait_for_card(tab), screw_position(tab))
  for key in ["p", "space"] {
    tab.press(key)
    wait(1s)
    expect screw_position(tab) == position and tab.is_visible("Resume")
    expect tally(tab) == card and not tab.is_visible("Paused")
  }

  tab.click("Play again")
  wait_for_exit(tab, "2")
  expect tab.is_visible("Pause") and not tab.is_visible("Paused")
}

test "the game pauses when its tab is left" {
  tab = start_game()
  tab.hide()
  tab.show()
  expect tab.is_visible("Paused")
}

test "the demo stands still for someone who has asked for less motion" {
  tab = open_blank_tab()
  tab.set_reduced_motion(true)
  tab.visit("/")
  expect tab.is_visible("Paused")
  tab.click("Play")
  expect not tab.is_visible("Paused")
}

test "a page that stalls doesn't carry the marbles past their exits" {
  tab = start_game()
  wait_for_exit(tab, "3")
  tab.set_frame_rate(1)
  wait(3s)
  expect tab.texts(css(".exit.current text")) == ["3"]
}

test "by hand, the screw waits, and rises one exit for each turn" {
  tab = start_game()
  tab.click("By hand")
  wait(5s)
  expect figures(tab).first() == "0 of 9" and advice(tab).starts_with("The screw is waiting")
  for _ in 0..5 { tab.click("Turn") }
  wait(5s)
  expect tab.texts(css(".exit.current text")) == ["4"]
}

test "by hand, quick presses wait for no animation" {
  tab = start_game()
  tab.click("By hand")
  press_all(tab, "right right right right right space space right right right space")
  expect tab.texts(css(".timeline .digit")) == ["4", "2", "3", "·"]
}

test "by hand, a lesson starts again by itself after a slip" {
  tab = open_page()
  tab.click("By hand")
  tab.click("Learn this one")
  press_all(tab, "right right right space")
  expect advice(tab).starts_with("Too early.")
  wait(10s)
  expect tab.count(css(".hopper .marble")) == 4 and advice(tab).starts_with("The screw is waiting")
}

test "the key that turns the screw by hand does nothing at any other pace" {
  tab = start_game()
  wait_for_exit(tab, "3")
  press_all(tab, "p right right right")
  expect tab.is_visible("Paused") and tab.texts(css(".exit.current text")) == ["3"]
}

test "a turn by hand that is still under way isn't carried into a new game" {
  tab = start_game()
  tab.click("By hand")
  press_all(tab, "right n")
  wait(1s)
  expect advice(tab).starts_with("The screw is waiting")
}

test "a turn by hand that was cut short doesn't carry a later press past the exit that's lit" {
  tab = start_game()
  tab.click("By hand")
  press_all(tab, "right right right right right p")
  tab.click("Steady")
  tab.click("Resume")
  expect tab.texts(css(".exit.current text")) == ["3"]
  tab.press("space")
  expect tab.texts(css(".timeline .digit")) == ["3", "·"]
}

type Control = turn | tip | pause | by_hand | timed | moment

test "however the controls are mixed, only a turn by hand moves the screw at a stroke" (
  controls: [Control; 16],
) {
  set_time_limit(120s)
  tab = start_game()
  tab.click("By hand")
  press_all(tab, "right right right right")

  var is_by_hand = true
  for control in controls {
    (position, lit, rolled) =
      (screw_position(tab), tab.texts(css(".exit.current text")), rolling(tab))
    was_paused = tab.is_visible("Paused")
    match control {
      :turn => tab.press("right")
      :tip => tab.press("space")
      :pause => tab.press("p")
      :by_hand => tab.click("By hand")
      :timed => tab.click("Steady")
      :moment => wait(100ms)
    }

    if control is :by_hand | :timed { is_by_hand = control == :by_hand }
    may_move = if control == :moment {
      not was_paused
    } else {
      is_by_hand and control is :turn | :tip
    }

    if not may_move { expect screw_position(tab) == position }

    // At a timed pace, a press tips one marble just if an exit is lit, and at that exit.
    if control == :tip and not is_by_hand and not was_paused {
      expect rolling(tab) == rolled + lit.size
      if not lit.is_empty() { expect latest_exit(tab) == lit.first() }
    }
  }
}

fn screw_position(tab: BrowserTab) -> Text? { tab.attribute(css(".timeline > g"), "transform") }

fn latest_exit(tab: BrowserTab) -> Text? {
  tab.texts(css(".timeline .digit")).last_where(digit => digit != "·" and digit != "0")
}
