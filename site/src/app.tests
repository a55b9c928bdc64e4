// What the page draws as a game is played, and that it fits its window.
import test_tabs { css, wait }
import ./page_helpers {
  Ear, advice, figures, most_kept, open_page, press_all, score, start_game, tip_by_click,
  wait_for_exit,
}

with test_tabs, Speaker = Ear {}

test "the exit beside the highest marble lights up, and a press sends the marble down its ramp" {
  tab = start_game()
  wait(3s)  // This is just after beat 2.
  expect tab.texts(css(".exit.current text")) == ["3"]
  tab.click("Tip")
  expect tab.count(css(".rollers .marble.color-0")) == 1
  expect tab.count(css(".riders .marble")) == 1 and tab.count(css(".hopper .marble")) == 1
}

test "an exit that would clash is crossed out, until the marble has passed it" {
  tab = start_game()
  wait(3500ms)
  tab.click("Tip")
  expect tab.texts(css(".exit.booked text")) == ["3"]
  wait_for_exit(tab, "4")
  expect tab.count(css(".exit.booked")) == 0
}

test "the ramps have a stud for each of their beats" {
  expect open_page().count(css(".stud")) == 1 + 2 + 2 + 3 + 3 + 4 + 4 + 5
}

test "the coach's star moves up from an exit that would clash" {
  tab = start_game()
  expect tab.attribute(css(".cue"), "data-exit") == "3"
  tip_by_click(tab, "4")
  expect tab.attribute(css(".cue"), "data-exit") == "4"
}

test "the timeline shows each trip's number, the beats that are taken, and where a press would go" {
  tab = start_game()
  tip_by_click(tab, "55")
  wait_for_exit(tab, "5")

  // It's nearly beat 5. Beats 6 and 7 are taken, and the marble from beat 3 is aimed at beat 8.
  expect tab.texts(css(".timeline .digit")) == ["5", "5", "·", "0"]
  expect tab.count(css(".coming.taken")) == 2
  expect tab.attribute(css(".coming.taken:has(.color-0) > circle"), "cx") == "{6 * 28}"
  expect tab.attribute(css(".coming.taken:has(.color-1) > circle"), "cx") == "{7 * 28}"
  expect tab.attribute(css(".aim:not(.booked) circle"), "cx") == "{8 * 28}"
  expect tab.attribute(css(".trip.color-0"), "d") == "M28 78 Q98 5 168 78"
}

test "a clash is seen coming, and then one marble bounces out" {
  tab = start_game()
  tip_by_click(tab, "43")
  expect tab.count(css(".coming.clash .marble")) == 2 and tab.count(css(".sparks")) == 0
  wait(3500ms)
  expect tab.count(css(".sparks")) > 0 and tab.count(css(".machine > .marble.color-1")) == 1
  expect tab.texts(css(".digit.clashed")) == ["4", "3"]
  wait(1400ms)
  expect tab.count(css(".machine .marble")) == 2
}

test "the juggler waits for two whole rounds, and then performs the pattern under its name" {
  tab = start_game()
  tip_by_click(tab, "423423")
  expect tab.is_visible("Repeat a pattern, and I'll juggle it.")
  expect tab.count(css(".stage .marble")) == 0
  tip_by_click(tab, "423")
  expect tab.texts(css(".placard")) == ["The W 423"]
  expect tab.count(css(".stage .marble")) == 3

  before = tab.attribute(css(".stage .color-0"), "transform")
  wait(100ms)
  expect tab.attribute(css(".stage .color-0"), "transform") != before

  tab.click("Pause")
  paused_at = tab.attribute(css(".stage .color-0"), "transform")
  wait(300ms)
  expect tab.attribute(css(".stage .color-0"), "transform") == paused_at
}

test "README.md's example ends with a named pattern and its score" {
  tab = open_page()
  tab.click("By hand")
  tab.click("Play")
  press_all(tab, "right right")
  for _ in 0..5 {
    expect tab.count(css(".placard")) == 0
    press_all(tab, "right right")
    wait(300ms)
    expect tab.texts(css(".exit.current text")) == ["3"]
    tab.press("space")
  }

  expect tab.texts(css(".placard")) == ["The Cascade 3"] and score(tab) == "30"
}

test "the page opens on a demo, which a tap on the machine doesn't disturb" {
  tab = open_page()
  expect tab.texts(css(".placard")) == ["Leapfrog 534"] and not tab.is_visible("Tip")
  for _ in 0..10 {
    tab.click(css(".tappable"))
    wait(700ms)
  }

  expect tab.texts(css(".timeline .digit")).join("").contains("534534534")
}

test "following the coach lights the lamps, and brings in a fourth marble" {
  set_time_limit(120s)
  tab = start_game()
  expect figures(tab) == ["0 of 9", "0 of 10", "0 at Steady"] and advice(tab).contains("exit 3")

  // The seventh marble is tipped just before beat 8, by when four have been caught.
  tip_by_click(tab, "3333333")
  expect figures(tab) == ["3 of 9", "4 of 10", "30 at Steady"]
  expect tab.count(css(".lamp.lit")) == 4 and tab.count(css(".lamp")) == 10

  tip_by_click(tab, "333333")
  expect advice(tab) == "A new marble is waiting for an empty beat. Move up to exit 4 to make one."
  expect tab.count(css(".hopper .marble")) == 1
    and figures(tab) == ["3 of 9", "0 of 12", "30 at Steady"]
  expect tab.attribute(css(".cue"), "data-exit") == "4"

  tip_by_click(tab, "44444444")
  expect figures(tab) == ["4 of 9", "5 of 12", "70 at Steady"]
    and tab.texts(css(".placard")) == ["The Fountain 4"]
  expect most_kept(tab) == "You've kept 4 marbles going."
}

test "two clashes end the game, and it can be played again" {
  tab = start_game()
  tip_by_click(tab, "433")
  expect advice(tab) == "Two marbles are heading for the same beat!"
  tip_by_click(tab, "4")
  expect advice(tab).starts_with("Clash!") and not tab.is_visible("Play again")
  tip_by_click(tab, "3")
  wait(5s)
  expect tab.is_visible("You kept 3 marbles going, with 2 clashes.") and tab.is_disabled("Tip")

  tab.click("Play again")
  expect figures(tab) == ["0 of 9", "0 of 10", "0 at Steady"]
    and tab.count(css(".hopper .marble")) == 3
  expect tab.is_focused("Tip") and most_kept(tab) == "You've kept 3 marbles going."
}

test "a click, a tap on the machine and Enter each tip exactly one marble" {
  set_time_limit(120s)
  tab = start_game()
  wait(6400ms)  // The marbles are at exits 8, 6 and 4.
  tab.click("Tip")
  expect tab.count(css(".rollers .marble")) == 1
  tab.click(css(".tappable"))
  expect tab.count(css(".rollers .marble")) == 2
  tab.press_in("Tip", "enter")
  expect tab.count(css(".rollers .marble")) == 3
}

test "the coach explains a marble that spills" {
  tab = start_game()
  wait(8s)
  expect advice(tab).starts_with("Catches don't count if a marble spills")
}

test "in a window of any shape, the machine and its button are both whole and in view" {
  set_time_limit(120s)
  tab = start_game()
  tab.click("Pause")

  // The layout changes at a width of 760 and at a height of 600.
  var misfits = List<(Int, Int)>()
  for width in [320, 390, 480, 568, 667, 760, 761, 800, 1280] {
    for height in [320, 375, 480, 600, 601, 640, 720, 1000] {
      tab.resize(width, height)
      machine = tab.bounding_box(css(".machine"))
      button = tab.bounding_box("Tip")
      if tab.overflows_horizontally(css("html"))
          or machine.overlaps(button)
          or min(machine.width, machine.height) < 160.0
          or max(machine.y + machine.height, button.y + button.height) > F64(height) {
        misfits.push((width, height))
      }
    }
  }

  expect misfits == []
}

test "on a small phone that is held sideways, the button doesn't cover the machine" {
  set_time_limit(120s)
  tab = start_game()
  tab.resize(667, 375)
  machine = tab.bounding_box(css(".machine"))
  expect not machine.overlaps(tab.bounding_box("Tip")) and machine.y + machine.height <= 375.0
}

test "random use never breaks the page" {
  set_time_limit(120s)
  open_page().run_random_steps(60)
}
