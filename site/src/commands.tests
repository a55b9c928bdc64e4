// What the help does to the machine behind it.
import test_tabs { css, wait }
import ./page_helpers { Ear, open_page, press_all, start_game, wait_for_exit }
import ./speaker { Speaker }

with test_tabs, Speaker = Ear {}

test "the help pauses the game, and keys don't reach the machine behind it" {
  tab = start_game()
  wait_for_exit(tab, "3")
  press_all(tab, "? n p")
  wait(5s)
  expect tab.is_visible("Tip the highest marble")
  tab.press("escape")
  expect tab.is_visible("Paused") and tab.texts(css(".exit.current text")) == ["3"]
}

test "a demo carries on behind the help" {
  tab = open_page()
  press_all(tab, "? escape")
  expect not tab.is_visible("Paused")
}
