// The best score at each pace.
import test_tabs { BrowserTab }
import ./page_helpers {
  Ear, figures, learn, lose, most_kept, open_page, request, score, start_game, tally, tip_by_space,
  wait_for_beat, wait_for_card,
}
import ./speaker { Speaker }

with test_tabs, Speaker = Ear {}

fn best(tab: BrowserTab) -> Text { figures(tab)[2] }

fn start_with_best(pace: Str, score: Int) -> BrowserTab {
  tab = open_page()
  tab.store(:local, "scores", "\{\"bests\": [[\"{pace}\", {score}]]}")
  tab.click("Play")
  tab
}

test "a game counts for the easiest pace at which a marble has been tipped" {
  set_time_limit(120s)
  tab = start_game()
  tab.click("Brisk")
  tip_by_space(tab, "333333")
  tab.click("Gentle")
  expect best(tab) == "30 at Brisk"
  tip_by_space(tab, "3")
  expect best(tab) == "30 at Gentle"
  tab.click("Brisk")
  tip_by_space(tab, "4234233")
  wait_for_beat(tab, 15)
  expect score(tab) == "220" and best(tab) == "220 at Gentle"

  tab.reload()
  tab.click("Play")
  expect best(tab) == "30 at Brisk"
  for (pace, shown) in [("Gentle", "220 at Gentle"), ("Steady", "0 at Steady")] {
    tab.click(pace)
    expect best(tab) == shown
  }
}

test "a lesson's tips and a press that tips nothing don't change the pace that a game counts for" {
  set_time_limit(120s)
  tab = start_game()
  tab.click("Gentle")
  tab.press("space")
  tab.click("Brisk")
  tip_by_space(tab, "333333")
  learn(tab, "The W")
  tab.click("Gentle")
  tip_by_space(tab, "4")
  tab.click("Back to game")
  expect best(tab) == "30 at Brisk"

  tab.click("New game")
  tab.click("Start again")
  expect best(tab) == "0 at Gentle"
}

test "the result card calls a score a new best only if it's above the earlier one" {
  set_time_limit(120s)
  (earlier, is_new, kept) = each((20, true, 30), (30, false, 30), (40, false, 40))
  tab = start_with_best("brisk", earlier)
  tab.click("Brisk")
  tip_by_space(tab, "3333")
  lose(tab)
  expect wait_for_card(tab).has("New best at Brisk!") == is_new and best(tab) == "{kept} at Brisk"
}

test "a best that was beaten at one pace isn't claimed once the game counts for an easier one" {
  set_time_limit(120s)
  tab = start_with_best("steady", 500)
  tab.click("Brisk")
  tip_by_space(tab, "333333")
  expect best(tab) == "30 at Brisk"
  tab.click("Steady")
  lose(tab)
  expect wait_for_card(tab)[2..] == [] and best(tab) == "500 at Steady"
}

test "a score doesn't replace a better one that another tab has just saved" {
  set_time_limit(120s)
  tab = start_game()
  tip_by_space(tab, "333")
  tab.store(:local, "scores", `{"bests": [["steady", 90], ["brisk", 70]]}`, is_heard: false)
  lose(tab)
  expect wait_for_card(tab)[2..] == [] and score(tab) == "30"
  tab.reload()
  tab.click("Play")
  expect best(tab) == "90 at Steady"
  tab.click("Brisk")
  expect best(tab) == "70 at Brisk"
}

test "what was saved before there were scores is kept, and isn't taken for a score or a request" {
  set_time_limit(120s)
  tab = open_page()
  progress = `{"found":["3","423"],"most_marbles":9}`
  tab.store(:local, "progress", progress)
  tab.store(:local, "preferences", `{"pace":"brisk","is_sound_on":false}`)
  tab.reload()
  tab.click("Play")
  expect best(tab) == "0 at Brisk" and request(tab) == "The W 423" and tab.is_visible("Unmute")

  tip_by_space(tab, "423423423")
  expect best(tab) == "190 at Brisk" and most_kept(tab) == "You've kept 9 marbles going."
  expect tab.stored(:local, "progress") == progress
}

test "a finished game keeps the pace that it counted for, and the next one doesn't" {
  set_time_limit(120s)
  tab = start_game()
  tip_by_space(tab, "333")
  lose(tab)
  card = wait_for_card(tab)
  tab.click("Brisk")
  expect card == ["Score 30", "0 of 6 requests met", "New best at Steady!"]
  expect tally(tab) == card and best(tab) == "30 at Steady"
  tab.click("Play again")
  expect best(tab) == "0 at Brisk"
}

test "a game that waits behind a lesson keeps its pace and its new best" {
  set_time_limit(120s)
  tab = start_game()
  tip_by_space(tab, "333333")
  learn(tab, "The W")
  tab.click("Gentle")
  tip_by_space(tab, "4")
  for button in ["Steady", "Back to game", "Carry on"] { tab.click(button) }
  lose(tab)
  expect wait_for_card(tab) == ["Score 30", "0 of 6 requests met", "New best at Steady!"]
}
