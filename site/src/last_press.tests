// What Space does once a game is over, when the player may still be keeping the beat.
import test_tabs { BrowserTab, css, wait }
import ./playing { Ear, make_losing_tips, press_at, score, start_game, tally }
import ./speaker { Speaker }

with test_tabs, Speaker = Ear {}

const first_loss: List<Text> = ["Score 30", "0 of 6 requests met", "New best at Steady!"]

// Loses a game in which these buttons were clicked after the first tip.
fn lose_after_clicking(buttons: [Str]) -> BrowserTab {
  tab = start_game()
  press_at(tab, "3")
  for button in buttons { tab.click(button) }
  if tab.is_visible("Paused") { tab.press("space") }
  make_losing_tips(tab)
  tab
}

test "after Keep my game, Space leaves the result alone until Tab has gone to Play again" {
  set_time_limit(120s)
  tab = lose_after_clicking(["New game", "Keep my game"])
  tab.press("space")
  wait(5s)
  expect tally(tab) == first_loss
  tab.press("space")
  wait(1s)
  expect tally(tab) == first_loss

  for _ in 0..3 { tab.press("tab") }
  expect tab.is_focused("Play again")
  tab.press("space")
  expect tally(tab) == [] and score(tab) == "0" and tab.is_enabled("Tip")
}

test "one more Space doesn't open the book, pause the finished game or turn the sound on" {
  set_time_limit(120s)
  clicks: List<List<Str>> = [["Pattern book", "Close"], ["Pause"], ["Mute"]]
  buttons = clicks[each(0..clicks.size)]
  tab = lose_after_clicking(buttons)
  tab.press("space")
  wait(1s)
  expect tally(tab) == first_loss and not tab.is_visible(css(".book")) and tab.is_visible("Pause")
  expect tab.is_visible("Unmute") == buttons.has("Mute")
}
