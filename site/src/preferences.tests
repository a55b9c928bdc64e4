// What the player's choices do, which of them each tab keeps, and which it shares.
import test_tabs { BrowserTab, css, wait }
import ./page_helpers { Ear, figures, open_page, score, tip_by_space }
import ./speaker { Speaker }

with test_tabs, Speaker = Ear {}

fn pace_shown(tab: BrowserTab) -> Text { tab.texts(css(".segmented [aria-pressed=true]")).join("") }

test "a pace that's chosen in another tab leaves a game alone, and is the one that new tabs get" {
  set_time_limit(120s)
  first = open_page()
  first.click("Brisk")
  first.click("Play")
  tip_by_space(first, "333")
  first.click("Pause")

  second = open_page()
  second.click("By hand")
  second.click("Mute")
  expect pace_shown(first) == "Brisk" and first.is_visible("Unmute")

  first.click("Carry on")
  tip_by_space(first, "333")
  expect score(first) == "30" and figures(first).last() == "30 at Brisk"
  second.click("Pattern book")
  expect second.texts(css(".book .found h4")) == ["The Cascade"]
  second.click("Close")
  expect pace_shown(second) == "By hand"

  first.click("Unmute")
  expect pace_shown(second) == "By hand" and pace_shown(open_page()) == "By hand"
  first.reload()
  expect pace_shown(first) == "By hand"
}

type Tab = Int where 0 <= it < 3
type Step = choose(Pace) | toggle_sound | play | reload | reopen

test "a tab keeps its pace until one is chosen there or it's loaded, and all share the sound" (
  steps: [(Tab, Step); 8],
) {
  set_time_limit(120s)
  var tabs = [open_page(), open_page(), open_page()]
  var paces = [Pace.steady; 3], last_chosen = Pace.steady, is_muted = false
  for (at, step) in steps {
    match step {
      :choose(chosen) => {
        tabs[at].click(chosen.label)
        last_chosen = chosen
      }
      :toggle_sound => {
        tabs[at].press("m")
        is_muted = not is_muted
      }
      :play => tabs[at].press("n")
      :reload => tabs[at].reload()
      :reopen => {
        tabs[at].close()
        tabs[at] = open_page()
      }
    }

    if step is :choose(_) | :reload | :reopen { paces[at] = last_chosen }
    for number, tab in tabs {
      label = paces[number].label
      expect pace_shown(tab) == label and tab.is_visible("Unmute") == is_muted
      if figures(tab).last() is some(best) { expect best == "0 at {label}" }
    }
  }
}

test "muting doesn't undo a pace that another tab has only just saved" {
  tab = open_page()
  tab.store(:local, "preferences", `{"pace":"gentle","is_sound_on":true}`, is_heard: false)
  tab.click("Mute")
  expect pace_shown(tab) == "Steady"
  tab.reload()
  expect pace_shown(tab) == "Gentle" and tab.is_visible("Unmute")
}

test "each pace has its own length of beat, and is remembered" {
  for (pace, beats) in [("Gentle", 5), ("Steady", 7), ("Brisk", 11)] {
    tab = open_page()
    tab.click(pace)
    tab.reload()
    tab.click("Play")
    wait(10_800ms)
    expect tab.count(css(".timeline .digit")) == beats
    tab.close()
  }
}
