// Which choices each tab keeps, and which it shares.
import test_tabs { BrowserTab, css }
import ./playing { Ear, figures, open_page, press_at, score }
import ./speaker { Speaker }

with test_tabs, Speaker = Ear {}

fn pace_shown(tab: BrowserTab) -> Text { tab.texts(css(".segmented [aria-pressed=true]")).join("") }

test "a pace that's chosen in another tab leaves a game alone, and is the one that new tabs get" {
  set_time_limit(120s)
  first = open_page()
  first.click("Brisk")
  first.click("Play")
  press_at(first, "333")
  first.click("Pause")

  second = open_page()
  second.click("By hand")
  second.click("Mute")
  expect pace_shown(first) == "Brisk" and first.is_visible("Unmute")

  first.click("Carry on")
  press_at(first, "333")
  expect score(first) == "30" and figures(first).last() == "30 at Brisk"
  second.click("Pattern book")
  expect second.texts(css(".book .found h4")) == ["The Cascade"]
  second.click("Close")
  expect pace_shown(second) == "By hand"

  first.click("Unmute")
  expect pace_shown(second) == "By hand" and pace_shown(open_page()) == "By hand"
  first.reload()
  expect pace_shown(first) == "By hand"
}
