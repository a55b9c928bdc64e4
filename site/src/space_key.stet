// What Space does, outside a dialog.
// - In a lesson, or a game that isn't over, it tips, whichever button has the focus.
// - In a demo, it's left to the browser, which presses the button that has the focus.
// - Once a game is over, it does nothing, unless the player has moved the focus to a button since.
//   A player who is keeping the beat presses it again after the end, and the browser would take
//   that as a press of whichever button has the focus, or else scroll the page.
import browser
import ./current

pub live tips = current.session().takes_presses()

// What had the focus as the game ended, until the player moves it.
var left_with_focus: browser.Element? = none

task watch_focus {
  run while current.session().is_over()

  @left_with_focus = document.active_element
  element = @left_with_focus else return

  // A dialog only borrows the focus. So does another window, which leaves the element active.
  element.on_focusout(_ => {
    if document.active_element != @left_with_focus
        and document.query_selector("dialog[open]") is none {
      @left_with_focus = none
    }
  })

  await sleep(forever)  // The listener lasts only as long as this task.
}

// Keeps a stray Space from the browser once a game is over.
pub fn hold_back(key: KeyEvent) {
  if key.key == " " and current.session().is_over() and not is_on_chosen_button() {
    key.prevent_default()
  }
}

fn is_on_chosen_button() -> Bool {
  focused = document.active_element else return false
  focused.matches("button") and focused != @left_with_focus
}
