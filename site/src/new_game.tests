// What New game does to a game that is under way.
import test_tabs { BrowserTab, css, role, wait }
import ./page_helpers {
  Ear, figures, learn, lose, open_page, press_all, snapshot, start_game, tip_by_click,
  wait_for_exit,
}
import ./speaker { Speaker }

with test_tabs, Speaker = Ear {}

fn is_asking(tab: BrowserTab) -> Bool { tab.is_visible("Start a new game?") }

fn expect_new_game(tab: BrowserTab) {
  expect not is_asking(tab) and not tab.is_visible("Paused") and tab.is_focused("Tip")
  expect figures(tab)[..2] == ["0 of 9", "0 of 10"] and tab.count(css(".lamp.lit")) == 0
  wait_for_exit(tab, "2")
}

test "New game asks first, and neither N nor Space starts again" {
  tab = start_game()
  tip_by_click(tab, "333333")
  before = snapshot(tab)
  tab.press("n")
  expect is_asking(tab) and tab.is_focused("Keep my game")
  wait(3s)
  expect snapshot(tab) == before

  tab.press("n")
  tab.press("space")
  wait(3s)
  expect not is_asking(tab) and tab.is_visible("Paused") and snapshot(tab) == before
  expect tab.count(css(".lamp.lit")) == 3

  tab.click("New game")
  tab.click("Start again")
  expect_new_game(tab)
}

test "New game asks about a game that's waiting behind a lesson or a demo" {
  for choice in ["Learn The W", "Watch The W"] {
    tab = start_game()
    tip_by_click(tab, "333333")
    before = snapshot(tab)
    tab.click("Pattern book")
    tab.click(choice)
    tab.press("n")
    expect is_asking(tab)
    tab.press("escape")
    expect not is_asking(tab) and tab.is_visible("Paused")
    tab.click("Back to game")
    expect snapshot(tab) == before
    tab.close()
  }
}

test "New game starts at once in a demo, before any marble is tipped, and once a game is lost" {
  tab = open_page()
  tab.press("n")
  expect_new_game(tab)
  tab.press("n")
  expect_new_game(tab)

  lose(tab)
  wait(1s)
  expect tab.is_visible("Down to one marble")
  tab.press("n")
  expect_new_game(tab)
}

test "a press that tips nothing, a spill and a lesson's tips leave nothing to ask about" {
  tab = start_game()
  tab.click("Tip")
  wait(8s)
  expect tab.count(css(".rollers .marble")) == 1
  learn(tab, "The W")
  tip_by_click(tab, "4")
  tab.press("n")
  expect_new_game(tab)
}

test "keys don't reach the machine behind the question, even after a click that misses it" {
  set_time_limit(120s)
  tab = start_game()
  tip_by_click(tab, "3")
  before = snapshot(tab)
  tab.click("New game")
  tab.point_at(css("dialog"), -20.0, -20.0)
  tab.pointer_down()
  tab.pointer_up()
  press_all(tab, "p n b right space")
  wait(1s)
  expect tab.is_visible("Paused") and snapshot(tab) == before
}

const keys: List<Text> = ["n", "space", "enter", "escape", "right", "left", "p", "b", "m", "?"]

const buttons: List<Text> = [
  "New game", "Pause", "Resume", "Carry on", "Pattern book", "How to play", "Turn", "Tip",
  "Learn this one", "Back to game", "Play", "Play a game", "Play again",
]

// The buttons that can be clicked now, apart from "Start again".
fn buttons_in_reach(tab: BrowserTab) -> List<Text> {
  if is_asking(tab) { return ["Keep my game"] }
  if tab.is_visible(css(".book")) { return ["Learn The W", "Watch The W"] }
  if tab.is_visible(css(".help")) { return ["Close"] }
  buttons.filter(label => tab.is_visible(role(:button, label)))
}

type Place = machine | behind_lesson | behind_demo
type Stray = key(u8) | click(u8)

// No time passes, and ten moves by hand are too few to lose a game.
test "no mix of keys and clicks loses a game, short of choosing to start again" (
  place: Place,
  strays: [Stray; 10],
) {
  set_time_limit(120s)
  tab = start_game()
  tab.click("By hand")
  press_all(tab, "right ".repeat(10) + "space")
  if place != :machine {
    tab.press("b")
    tab.click(if place == :behind_lesson { "Learn The W" } else { "Watch The W" })
  }

  for stray in strays {
    match stray {
      :key(number) => tab.press(keys[Int(number) % keys.size])
      :click(number) => {
        labels = buttons_in_reach(tab)
        label = labels[Int(number) % labels.size]

        // Tip acts as the pointer goes down, which would move every run to Chromium.
        if label == "Tip" { tab.press_in(label, "enter") } else { tab.click(role(:button, label)) }
      }
    }
  }

  tab.press("escape")
  if tab.is_visible("Back to game") { tab.click("Back to game") }
  expect tab.is_visible("Clean run") and tab.texts(css(".timeline .digit")).first() == "9"
}
