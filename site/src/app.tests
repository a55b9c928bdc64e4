import test_tabs { css, open_tab, wait }

with test_tabs

test "the exit beside the highest marble lights up, and a press sends the marble down its ramp" {
  tab = open_tab("/")
  tab.click("Play")
  wait(2800ms)
  expect tab.texts(css(".exit.current text")) == ["3"]
  tab.click("Tip")
  expect tab.count(css(".rollers .marble.color-0")) == 1
  expect tab.count(css(".riders .marble")) == 1 and tab.count(css(".hopper .marble")) == 1
}

test "an exit that would clash is crossed out" {
  tab = open_tab("/")
  tab.click("Play")
  wait(3500ms)
  tab.click("Tip")
  expect tab.texts(css(".exit.booked text")) == ["3"]
}
