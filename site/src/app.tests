import test_tabs { css, open_tab, wait }
import ./playing { tip_at, wait_for_exit }

with test_tabs

test "the exit beside the highest marble lights up, and a press sends the marble down its ramp" {
  tab = open_tab("/")
  tab.click("Play")
  wait(2800ms)
  expect tab.texts(css(".exit.current text")) == ["3"]
  tab.click("Tip")
  expect tab.count(css(".rollers .marble.color-0")) == 1
  expect tab.count(css(".riders .marble")) == 1 and tab.count(css(".hopper .marble")) == 1
}

test "an exit that would clash is crossed out" {
  tab = open_tab("/")
  tab.click("Play")
  wait(3500ms)
  tab.click("Tip")
  expect tab.texts(css(".exit.booked text")) == ["3"]
}

test "the timeline shows each trip's number, the beats that are taken, and where a press would go" {
  tab = open_tab("/")
  tab.click("Play")
  tip_at(tab, "55")
  wait_for_exit(tab, "5")

  // It's nearly beat 5. Beats 6 and 7 are taken, and the marble from beat 3 is aimed at beat 8.
  expect tab.texts(css(".timeline .digit")) == ["5", "5", "·", "0"]
  expect tab.count(css(".coming.taken")) == 2
  expect tab.attribute(css(".coming.taken:has(.color-0) > circle"), "cx") == "{6 * 28}"
  expect tab.attribute(css(".coming.taken:has(.color-1) > circle"), "cx") == "{7 * 28}"
  expect tab.attribute(css(".aim:not(.booked) circle"), "cx") == "{8 * 28}"
}

test "a clash is seen coming, and then one marble bounces out" {
  tab = open_tab("/")
  tab.click("Play")
  tip_at(tab, "43")
  expect tab.count(css(".coming.clash .marble")) == 2 and tab.count(css(".sparks")) == 0
  wait(3500ms)
  expect tab.count(css(".sparks")) > 0 and tab.count(css(".machine > .marble.color-1")) == 1
  expect tab.texts(css(".digit.clashed")) == ["4", "3"]
  wait(1400ms)
  expect tab.count(css(".machine .marble")) == 2
}

test "the juggler waits for two whole rounds, and then performs the pattern under its name" {
  tab = open_tab("/")
  tab.click("Play")
  tip_at(tab, "423423")
  expect tab.is_visible("Repeat a pattern, and I'll juggle it.")
  expect tab.count(css(".stage .marble")) == 0
  tip_at(tab, "423")
  expect tab.texts(css(".placard")) == ["The W 423"]
  expect tab.count(css(".stage .marble")) == 3

  before = tab.attribute(css(".stage .color-0"), "transform")
  wait(100ms)
  expect tab.attribute(css(".stage .color-0"), "transform") != before
}
