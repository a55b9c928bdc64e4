// Helpers for the page tests.
import test_tabs { BrowserTab, css, wait }

// Waits until the highest marble is beside an exit.
pub fn wait_for_exit(tab: BrowserTab, exit: Str) {
  for _ in 0..400 {
    if tab.texts(css(".exit.current text")) == [exit] { return }
    wait(50ms)
  }

  panic("no marble reached exit {exit}")
}

// Tips one marble after another, at the exits with these numbers.
pub fn tip_at(tab: BrowserTab, exits: Str) {
  for exit in exits.chars {
    wait_for_exit(tab, "{exit}")
    tab.click("Tip")
  }
}
