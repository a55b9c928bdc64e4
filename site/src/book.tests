// The pattern book, its lessons and demos, and how finds are saved.
import test_tabs { BrowserTab, css, wait }
import ./page_helpers {
  Ear, advice, figures, learn, lose, most_kept, open_page, start_game, tip_by_click, tip_by_space,
  wait_for_exit,
}
import ./speaker { Speaker }

with test_tabs, Speaker = Ear {}

fn juggled(tab: BrowserTab) -> List<Text> {
  tab.click("Pattern book")
  names = tab.texts(css(".book .found h4"))
  tab.click("Close")
  names
}

test "the book starts with nothing juggled, and watching a pattern doesn't change that" {
  tab = open_page()
  tab.click("Pattern book")
  expect tab.is_visible("You've juggled 0 of the 31 classics, and 0 of your own.")
  expect tab.count(css(".book li")) == 31 and tab.count(css(".book hgroup p")) == 1
  tab.click("Watch The Tower")
  wait(15s)
  expect tab.texts(css(".placard")) == ["The Tower 753"] and tab.count(css(".stage .marble")) == 5
  expect juggled(tab).is_empty()
}

test "a lesson stars each exit in turn, and its pattern is still in the book after a reload" {
  tab = open_page()
  learn(tab, "The W")
  expect figures(tab) == ["The W", "423"] and advice(tab).ends_with("so press quickly.")
  for exit in "423423423".chars {
    wait_for_exit(tab, "{exit}")
    expect tab.attribute(css(".cue"), "data-exit") == "{exit}"
    tab.click("Tip")
  }

  expect advice(tab) == "You've got it: The W!" and tab.is_visible("New in your book!")
  tab.reload()
  expect juggled(tab) == ["The W"] and tab.texts(css(".found-count")) == ["1"]
}

test "a slip is explained, and the lesson starts again" {
  tab = open_page()
  learn(tab, "The Fountain")
  tip_by_click(tab, "43")
  expect advice(tab) == "Too early. That marble wanted exit 4. Here it comes again."
  wait(3s)
  expect tab.count(css(".hopper .marble")) == 4
  wait_for_exit(tab, "5")
  expect advice(tab).starts_with("Too late. That marble wanted exit 4.")
}

test "a pattern that is juggled again from another start isn't a new find" {
  set_time_limit(120s)
  tab = start_game()
  tip_by_click(tab, "423342334233")
  expect tab.texts(css(".placard")) == ["The Wayward Otter 4233"]
  expect tab.is_visible("New in your book!")

  tab.reload()
  tab.click("Play")
  tip_by_click(tab, "3423342334233")
  expect tab.texts(css(".placard")) == ["The Wayward Otter 4233"]
  expect not tab.is_visible("New in your book!")
  tab.click("Pattern book")
  expect tab.is_visible("You've juggled 0 of the 31 classics, and 1 of your own.")
  expect tab.texts(css(".book .found .digits")) == ["4233"]
}

test "a game waits while the player reads the book and takes lessons" {
  tab = start_game()
  tip_by_click(tab, "3333333")
  learn(tab, "Five Cascade")
  tip_by_click(tab, "55555")
  learn(tab, "The Hold")
  tab.click("Back to game")
  expect tab.is_visible("Paused") and figures(tab) == ["3 of 9", "4 of 10", "30 at Steady"]
}

test "saved entries that aren't patterns, or are the same pattern, aren't counted" {
  tab = open_page()
  tab.store(:local, "progress", `{"found": ["43", "", "x", "342", "423"], "most_marbles": 6}`)
  tab.click("Play")
  expect juggled(tab) == ["The W"] and most_kept(tab) == "You've kept 6 marbles going."
}

test "the book groups patterns by their marbles" {
  tab = open_page()
  tab.click("Pattern book")
  expect tab.texts(css(".book h3")).first() == "2 marbles"
  expect tab.texts(css(".book ul:first-of-type .digits")) == ["2", "40", "330", "420"]
}

test "in a lesson, the next marble stays in the hopper while one of the pattern's gaps goes by" {
  tab = open_page()
  learn(tab, "Two in One Hand")
  wait(2700ms)  // It's nearly beat 2, which the pattern leaves empty.
  expect tab.attribute(css(".hopper .marble"), "transform") == "translate(0.0 638.0)"
}

test "a game that was set aside isn't offered again once a later one has ended" {
  tab = start_game()
  learn(tab, "The Hold")
  tab.click("New game")
  tab.click("Brisk")
  lose(tab)
  learn(tab, "The Hold")
  expect tab.is_visible("Play a game") and not tab.is_visible("Back to game")
}

test "the rosette for a new pattern doesn't outlast its game" {
  tab = start_game()
  tip_by_click(tab, "333333")
  expect tab.is_visible("New in your book!")
  tab.click("New game")
  tab.click("Start again")
  expect not tab.is_visible("New in your book!")
}

test "the rosette isn't passed on to a pattern that was already in the book" {
  set_time_limit(120s)
  tab = open_page()
  tab.store(:local, "progress", `{"found": ["423"], "most_marbles": 3}`)
  tab.click("Play")
  tip_by_space(tab, "333333")
  expect tab.is_visible("New in your book!")
  tip_by_space(tab, "423423423")
  expect tab.texts(css(".placard")) == ["The W 423"] and not tab.is_visible("New in your book!")
}

test "a find doesn't erase what another tab has just saved" {
  tab = start_game()
  tip_by_click(tab, "333")
  tab.store(:local, "progress", `{"found": ["53"], "most_marbles": 6}`, is_heard: false)
  tip_by_click(tab, "3333")
  tab.reload()
  tab.click("Play")
  expect juggled(tab) == ["The Cascade", "The Half Shower"]
  expect most_kept(tab) == "You've kept 6 marbles going."
}

test "a find that can't be saved is reported, and is saved along with the next one" {
  set_time_limit(120s)
  tab = start_game()
  tab.set_storage_full(true)
  tip_by_space(tab, "3333333")
  expect tab.is_visible("Your changes couldn't be saved on this device.")

  tab.set_storage_full(false)
  tip_by_space(tab, "423423423")
  tab.reload()
  expect juggled(tab) == ["The Cascade", "The W"]
}
