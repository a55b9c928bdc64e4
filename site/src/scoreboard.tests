// The score and the request, as the page shows them.
import test_tabs { css }
import ./page_helpers {
  Ear, learn, lose, open_page, request, score, start_game, tip_by_space, wait_for_beat,
  wait_for_card,
}
import ./speaker { Speaker }

with test_tabs, Speaker = Ear {}

test "a pattern scores from the beat when it's credited, and its request is ticked" {
  set_time_limit(120s)
  tab = start_game()
  expect score(tab) == "0" and request(tab) == "The W 423"
  tip_by_space(tab, "333" + "4242" + "3")
  wait_for_beat(tab, 9)
  expect score(tab) == "30"
  for (exits, beat, points, shown) in [
    ("", 10, "90", "The W 423"), ("4233", 13, "90", "The W 423"), ("", 14, "280", "The W 423 ✓"),
    ("4233", 17, "280", "The W 423 ✓"), ("", 18, "340", "The W 423 ✓"),
  ] {
    tip_by_space(tab, exits)
    wait_for_beat(tab, beat)
    expect score(tab) == points and request(tab) == shown
  }
}

test "once a request is met, the next game asks for another" {
  set_time_limit(120s)
  tab = start_game()
  tip_by_space(tab, "423423423")
  lose(tab)
  expect wait_for_card(tab) == ["Score 190", "1 of 6 requests met", "New best at Steady!"]
  expect request(tab) == ""

  tab.click("Play again")
  expect score(tab) == "0" and request(tab) == "The Passenger 42"
  tip_by_space(tab, "423423423")
  lose(tab)
  expect wait_for_card(tab) == ["Score 90", "0 of 6 requests met"]
}

test "a request moves on as soon as it's met, and wraps round, even after a reload" {
  set_time_limit(120s)
  tab = start_game()
  for (exits, next) in [("423423423", "The Passenger 42"), ("42424242", "The W 423")] {
    tip_by_space(tab, exits)
    tab.reload()
    tab.click("Play")
    expect request(tab) == next
  }
}

test "a lesson neither scores nor meets a request, and its pattern still can in the game" {
  set_time_limit(120s)
  tab = start_game()
  tip_by_space(tab, "333333")
  learn(tab, "The W")
  tip_by_space(tab, "423423423")
  expect tab.is_visible("New in your book!") and score(tab) == "" and request(tab) == ""
  expect tab.stored(:local, "scores") == `{"bests":[["steady",30]],"last_met":[]}`

  tab.click("Back to game")
  expect score(tab) == "30" and request(tab) == "The W 423"
  tab.click("Carry on")
  tip_by_space(tab, "423423" + "3")
  wait_for_beat(tab, 14)
  expect score(tab) == "220" and request(tab) == "The W 423 ✓"
}

test "two tabs that meet the same request move it on once, and each game keeps its own" {
  set_time_limit(120s)
  tabs = [start_game(), start_game()]
  for tab in tabs { tab.click("By hand") }
  for tab in tabs {
    expect request(tab) == "The W 423"
    if tab.is_visible("Paused") { tab.click("Carry on") }
    tab.click("Steady")
    tip_by_space(tab, "423423423")
    expect request(tab) == "The W 423 ✓"
    tab.click("By hand")
  }

  last = open_page()
  last.click("Play")
  expect request(last) == "The Passenger 42"
}

test "on a small phone, the score and the request are in view, and cover nothing" {
  set_time_limit(120s)
  tab = start_game()
  tab.resize(375, 667)
  for part in [".score", ".request"] {
    box = tab.bounding_box(css(part))
    expect box.x >= 0.0 and box.x + box.width <= 375.0
    expect box.y >= 0.0 and box.y + box.height <= tab.bounding_box(css(".buttons")).y
    expect not box.overlaps(tab.bounding_box(css(".machine")))
  }
}
