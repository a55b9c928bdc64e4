// What Space does during a game, and once it's over, when the player may still be keeping the beat.
import test_tabs { BrowserTab, css, wait }
import ./page_helpers {
  Ear, has_scrolled, is_in_view, lose, lose_by_hand, open_page, rolling, score, start_game, tally,
  tip_by_space, wait_for_exit,
}
import ./speaker { Speaker }

with test_tabs, Speaker = Ear {}

test "Space starts the game, and then tips one marble however long it's held" {
  tab = open_page()
  tab.press("space")
  wait_for_exit(tab, "6")
  tab.key_down("space")
  tab.key_repeat("space")
  tab.key_up("space")
  expect rolling(tab) == 1
}

test "Space still tips after another button has been clicked, and doesn't press that button" {
  tab = start_game()
  tab.click("New game")
  tab.click("Pause")
  tab.click("Resume")
  wait_for_exit(tab, "3")
  tab.press("space")
  expect rolling(tab) == 1 and not tab.is_visible("Paused")
}

test "in a demo, Space presses Back to game, and tips nothing in that game" {
  tab = start_game()
  tip_by_space(tab, "333333")
  tab.click("Pattern book")
  tab.click("Watch The W")
  expect tab.is_focused("Back to game")
  tab.press("space")
  expect tab.is_visible("Paused") and score(tab) == "30"
  expect tab.texts(css(".placard")) == ["The Cascade 3"]
  expect tab.texts(css(".timeline .digit")).join("") == "333333"
}

const first_loss: List<Text> = ["Score 30", "0 of 6 requests met", "New best at Steady!"]

// Scores 30 and loses, in a game in which these buttons were clicked after the first tip.
fn lose_after_clicking(buttons: [Str]) -> BrowserTab {
  tab = start_game()
  tip_by_space(tab, "3")
  for button in buttons { tab.click(button) }
  if tab.is_visible("Paused") { tab.press("space") }
  tip_by_space(tab, "333")
  lose(tab)
  tab
}

test "after Keep my game, Space leaves the result alone until Tab has gone to Play again" {
  set_time_limit(120s)
  tab = lose_after_clicking(["New game", "Keep my game"])
  tab.press("space")
  wait(5s)
  expect tally(tab) == first_loss
  tab.press("space")
  wait(1s)
  expect tally(tab) == first_loss

  for _ in 0..3 { tab.press("tab") }
  expect tab.is_focused("Play again")
  tab.press("space")
  expect tally(tab) == [] and score(tab) == "0" and tab.is_enabled("Tip")
}

test "one more Space doesn't open the book, pause the finished game or turn the sound on" {
  set_time_limit(120s)
  clicks: List<List<Str>> = [["Pattern book", "Close"], ["Pause"], ["Mute"]]
  buttons = clicks[each(0..clicks.size)]
  tab = lose_after_clicking(buttons)
  tab.press("space")
  wait(1s)
  expect tally(tab) == first_loss and not tab.is_visible(css(".book")) and tab.is_visible("Pause")
  expect tab.is_visible("Unmute") == buttons.has("Mute")
}

// Pressing one of these changes what the page shows, unless it's the pace that's already chosen.
table Button | selector: Str {
  pace       | ".segmented > :first-child"
  book       | ".book-button"
  pause      | ".tools :nth-child(1 of button)"
  new_game   | ".tools :nth-child(2 of button)"
  sound      | ".tools :nth-child(3 of button)"
  help       | ".tools :nth-child(4 of button)"
}

type Press = plain | shifted | held
type Move = go_to(Button) | click_away | press(Press) | open_book | open_help | leave_tab | wait

fn press_space(tab: BrowserTab, press: Press) {
  match press {
    :plain => tab.press("space")
    :shifted => tab.press("shift+space")
    :held => {
      tab.key_down("space")
      tab.key_repeat("space")
      tab.key_up("space")
    }
  }
}

// A dialog and another tab both take the focus and hand it back, which isn't a move of the
// player's.
test "once a game is over, Space presses a button just if the focus has been moved to it since" (
  left_on: Button,
  moves: [Move; 8],
) {
  set_time_limit(120s)
  tab = start_game()

  // The second game shows that a move in the first no longer counts.
  for _ in 0..2 {
    tab.click("By hand")
    tab.focus(css(left_on.selector))
    lose_by_hand(tab)

    var has_moved = false
    for move in moves.list() + [Move.press(:plain)] {
      match move {
        :go_to(button) => {
          if not tab.is_focused(css(button.selector)) { has_moved = true }
          tab.focus(css(button.selector))
        }
        :click_away => {
          tab.click(css("h1"))
          has_moved = false
        }
        :press(press) => {
          before = tab.screen()
          is_chosen_pace = tab.count(css("[aria-pressed=true]:focus")) > 0
          press_space(tab, press)
          expect (tab.screen() != before) == (has_moved and not is_chosen_pace)
          if tab.is_visible(css("dialog")) { tab.press("escape") }
          if tab.is_enabled("Tip") { break }
        }
        :open_book | :open_help => {
          tab.press(if move == :open_book { "b" } else { "?" })
          tab.press("escape")
        }
        :leave_tab => {
          tab.hide()
          tab.show()
        }
        :wait => wait(1s)
      }
    }

    tab.press("n")
  }
}

test "once a game is over, Space presses a button that the focus has left and come back to" {
  set_time_limit(120s)
  tab = lose_after_clicking(["Mute"])
  tab.click(css("h1"))
  tab.focus("Unmute")
  tab.press("space")
  expect tab.is_visible("Mute")
}

test "once a game is over, Enter still presses the button that was left with the focus" {
  set_time_limit(120s)
  tab = lose_after_clicking(["Mute"])
  tab.press("enter")
  expect tab.is_visible("Mute")
}

test "once a game is over, Space still presses a dialog's button, and then nothing behind it" {
  set_time_limit(120s)
  tab = lose_after_clicking(["Mute"])
  tab.press("b")
  expect tab.is_visible(css(".book"))
  for _ in 0..2 { tab.press("space") }
  expect not tab.is_visible(css(".book")) and tab.is_visible("Unmute")
}

test "in a narrow window, one more Space leaves the result in view, and then the next game" {
  set_time_limit(120s)
  tab = start_game()
  tab.resize(683, 650)
  tip_by_space(tab, "333")
  lose(tab)
  tab.press("space")
  wait(1s)
  expect not has_scrolled(tab) and is_in_view(tab, ".result", 683, 650)
  tab.press("n")
  expect score(tab) == "0" and is_in_view(tab, ".machine", 683, 650)
}

// There's a window for each layout that's taller than it.
test "wherever the focus is, Space never scrolls a finished game, though other keys do" {
  set_time_limit(120s)
  (width, height) = each((320, 568), (683, 650), (568, 320), (844, 390))
  tab = start_game()
  tab.resize(width, height)
  tab.click("By hand")
  tab.focus("Tip")
  lose_by_hand(tab)

  // The focus is first left on Tip, and then moved to something that isn't a button.
  for is_card_clicked in [false, true] {
    if is_card_clicked { tab.click(css(".result h2")) }
    for is_scrolled in [false, true] {
      tab.press(if is_scrolled { "down" } else { "home" })
      wait(300ms)
      expect has_scrolled(tab) == is_scrolled
      top = tab.bounding_box(css(".page")).y
      for press in Press.all {
        press_space(tab, press)
        wait(200ms)
        expect tab.bounding_box(css(".page")).y == top
      }
    }
  }
}
