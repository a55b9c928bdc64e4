// What a finger does on a small phone, where the page is taller than the window.
import test_tabs { css, wait }
import ./page_helpers { Ear, has_scrolled, lose, open_phone, wait_for_exit }
import ./speaker { Speaker }

with test_tabs, Speaker = Ear {}

test "one tap of a finger tips one marble" {
  set_time_limit(120s)
  tab = open_phone()
  tab.tap("Play")
  wait(5s)  // The marbles are at exits 6, 4 and 2.
  tab.tap("Tip")
  expect tab.count(css(".rollers .marble")) == 1
}

test "a finger that slides on the machine tips one marble as it lands, and doesn't scroll" {
  set_time_limit(120s)
  tab = open_phone()
  tab.tap("Play")
  wait_for_exit(tab, "2")
  tab.finger_down(css(".tappable"), 100.0, 230.0)
  expect tab.texts(css(".timeline .digit")) == ["2"]
  tab.finger_move(css(".tappable"), 100.0, 30.0)
  tab.finger_up()
  expect tab.count(css(".rollers .marble")) == 1 and not has_scrolled(tab)
}

test "a finger that slides on the machine during a demo scrolls the page" {
  set_time_limit(120s)
  tab = open_phone()
  tab.finger_down(css(".tappable"), 100.0, 230.0)
  tab.finger_move(css(".tappable"), 100.0, 30.0)
  tab.finger_up()
  expect has_scrolled(tab)
}

type State = game | lesson | demo | lost_game

// The machine is paused before each touch, so any touch that counts as a press sets it going.
test "wherever a finger slides, it either counts as a press or scrolls the page, and never both" {
  set_time_limit(120s)
  state = each(State.game, :lesson, :demo, :lost_game)
  tab = open_phone()
  if state != :demo {
    tab.tap(if state == :lesson { "Learn this one" } else { "Play" })
  }

  if state == :lost_game {
    lose(tab)
    wait(1s)
    expect tab.is_visible("Play again")
  }

  // These cross the machine and its screw, the stage, the advice, the timeline and the buttons.
  var misfits = List<(F64, F64)>()
  for x in [12.0, 187.0, 340.0] {
    for y in [160.0, 350.0, 450.0, 570.0, 630.0] {
      if tab.is_visible("Pause") { tab.press("p") }
      tab.finger_down(css(".page"), x, y)
      has_counted = tab.is_visible("Pause")
      tab.finger_move(css(".page"), x, y - 100.0)
      tab.finger_up()
      if has_counted == has_scrolled(tab) { misfits.push((x, y)) }
      if has_scrolled(tab) { tab.scroll_by(css(".stage"), 0.0, -1000.0) }
      expect not has_scrolled(tab)
    }
  }

  expect misfits == []
}
