// The box at the top of the pattern book.
import test_tabs { BrowserTab, css, wait }
import ./page_helpers {
  Ear, advice, beats_gone, figures, open_page, press_all, score, snapshot, start_game, tip_by_space,
  wait_for_exit,
}
import ./speaker { Speaker }

with test_tabs, Speaker = Ear {}

const box = "Try a pattern"

fn open_book() -> BrowserTab {
  tab = open_page()
  tab.click("Pattern book")
  tab
}

// What's under the box, which is a card's words or the reason that a screen reader hears.
fn shown(tab: BrowserTab) -> Text {
  tab.texts(css(".try :is([role=status], h4, .digits, .worth, .stamp)"))
    .filter(text => not text.is_empty())
    .join(" | ")
}

fn answer(tab: BrowserTab, typed: Str) -> Text {
  tab.type(box, typed)
  shown(tab)
}

test "a pattern can be looked up and watched, and neither adds it to the book" {
  tab = open_book()
  expect answer(tab, "4453") == "The Bashful Tortoise | 5344 | 4 marbles, worth 120"
  expect tab.count(css(".try svg path")) == 24
  tab.click("Watch The Bashful Tortoise")
  wait(15s)
  expect tab.texts(css(".placard")) == ["The Bashful Tortoise 5344"]
  expect tab.count(css(".stage .marble")) == 4
  expect tab.texts(css(".timeline .digit")).join("").contains("53445344")

  tab.click("Pattern book")
  expect tab.value(box) == "" and shown(tab) == "" and tab.count(css(".book li")) == 31
  expect tab.is_visible("You've juggled 0 of the 31 classics, and 0 of your own.")
}

test "a pattern that's looked up can be learned, and is then in the book" {
  set_time_limit(120s)
  tab = open_book()
  tab.type(box, "4453")
  tab.click("Learn The Bashful Tortoise")
  for exit in "53445344534".chars {
    wait_for_exit(tab, "{exit}")
    expect tab.attribute(css(".cue"), "data-exit") == "{exit}"
    expect tab.is_visible("New in your book!") == (beats_gone(tab) >= 12.0)
    tab.press("space")
  }

  expect tab.is_visible("New in your book!") and beats_gone(tab) < 13.0
  tab.click("Pattern book")
  expect tab.is_visible("You've juggled 0 of the 31 classics, and 1 of your own.")
  expect tab.texts(css(".book > h3"))[2] == "4 marbles"
  expect tab.texts(css(".book > ul:nth-of-type(3) .found .digits")) == ["5344"]
  expect answer(tab, "3445") == "The Bashful Tortoise | 5344 | 4 marbles, worth 120 | Juggled"
}

test "the card gives a pattern as the placard would, and the lists stay as they are" {
  tab = open_book()
  listed = tab.texts(css(".book > ul > li"))
  for (typed, card) in [
    ("342", "The W | 423 | 3 marbles, worth 90"),
    ("4 2 3", "The W | 423 | 3 marbles, worth 90"),
    ("423423423423", "The W | 423 | 3 marbles, worth 90"),
    ("3333333333", "The Cascade | 3 | 3 marbles, worth 30"),
    ("   ", ""),
    ("045", "The Crafty Mole | 504 | 3 marbles, worth 90"),
    ("3575", "The Jaunty Wren | 7535 | 5 marbles, worth 150"),
    ("423333333", "The Plucky Badger | 423333333 | 3 marbles, worth 90"),
  ] {
    expect answer(tab, typed) == card
    expect tab.texts(css(".book > ul > li")) == listed
  }

  expect listed.size == 31 and tab.count(css(".worth")) == 1
}

test "what can't be offered gets a reason and no card" {
  tab = open_book()
  for (typed, reason) in [
    ("4x1", "Use the digits 0 to 9."),
    ("441", "There's no exit 1."),
    ("543", "Those trips don't fit together."),
    ("30", "Those trips don't fit together."),
    ("4233333333", "A round is at most nine beats."),
    ("0", "A pattern needs at least two marbles."),
    ("300", "A pattern needs at least two marbles."),
    ("744", "One marble would be stuck behind another on the screw."),
  ] {
    expect answer(tab, typed) == reason and tab.count(css(".try li")) == 0
  }
}

test "marbles that go in two beats apart can be stuck, or leave together" {
  tab = open_book()
  expect answer(tab, "7023") == "One marble would be stuck behind another on the screw."
  expect answer(tab, "6024") == "The Dapper Mole | 6024 | 3 marbles, worth 120"

  usual = "Tip each marble at the starred exit until every lamp is lit."
  tab.click("Learn The Dapper Mole")
  expect advice(tab) == "{usual} Some marbles leave together, so press quickly."
  tab.click("Pattern book")
  tab.type(box, "504")
  tab.click("Learn The Crafty Mole")
  expect advice(tab) == usual
}

test "the answer follows each key, and the focus stays in the box" {
  tab = open_book()
  tab.focus(box)
  for (key, expected) in [
    ("5", "Five Cascade | 5 | 5 marbles, worth 50"),
    ("4", "Those trips don't fit together."),
    ("backspace", "Five Cascade | 5 | 5 marbles, worth 50"),
    ("3", "The Half Shower | 53 | 4 marbles, worth 80"),
  ] {
    tab.press(key)
    expect shown(tab) == expected and tab.is_focused(box)
  }
}

test "the box doesn't take the focus, and Escape closes the book and empties it" {
  tab = open_book()
  expect tab.is_focused("Close")
  tab.type(box, "423")
  tab.press("escape")
  expect not tab.is_visible(css(".book"))
  tab.press("b")
  expect tab.value(box) == "" and shown(tab) == "" and tab.is_focused("Close")
}

test "keys typed in the box aren't shortcuts, and the game waits while a pattern is watched" {
  tab = start_game()
  tip_by_space(tab, "333333")
  tab.click("Pattern book")
  expect answer(tab, "n p m") == "Use the digits 0 to 9." and tab.value(box) == "n p m"
  expect not tab.is_visible("Start a new game?")
  expect tab.is_visible("Paused") and tab.is_visible("Mute")

  tab.type(box, "7535")
  tab.click("Watch The Jaunty Wren")
  wait(5s)
  expect tab.texts(css(".placard")) == ["The Jaunty Wren 7535"]
  tab.click("Back to game")
  expect figures(tab).first() == "3 of 9" and score(tab) == "30"
}

test "no key in the box changes a game that's waiting, on the machine or behind a lesson" {
  is_set_aside = each(false, true)
  tab = start_game()
  tab.click("By hand")
  press_all(tab, "right right right right space right right")
  wait(300ms)
  before = snapshot(tab)
  tab.press("b")
  if is_set_aside {
    tab.click("Learn The W")
    tab.press("b")
  }

  tab.focus(box)
  for key in "4 enter space right p n m b ? backspace".words() {
    tab.press(key)
    wait(300ms)
    expect tab.is_focused(box) and tab.is_visible("Paused") and tab.is_visible("Mute")
  }

  tab.press("escape")
  if is_set_aside { tab.click("Back to game") }
  expect snapshot(tab) == before and tab.is_visible("Paused")
}

test "on a phone, the box and the whole card are in view" {
  set_time_limit(120s)
  tab = open_page()
  tab.resize(375, 667)
  tab.click("Pattern book")
  tab.type(box, "423333333")
  book = tab.bounding_box(css(".book"))
  expect book.x >= 0.0 and book.x + book.width <= 375.0
  expect book.y >= 0.0 and book.y + book.height <= 667.0
  for part in [tab.bounding_box(box), tab.bounding_box(css(".try li"))] {
    expect part.x >= book.x and part.x + part.width <= book.x + book.width
    expect part.y >= book.y and part.y + part.height <= book.y + book.height
  }

  for part in ["html", ".book", ".try li"] { expect not tab.overflows_horizontally(css(part)) }
}

test "How to play mentions the box" {
  tab = open_page()
  tab.click("How to play")
  expect tab.has_text(css(".help"), "Try a pattern. Type any pattern's digits in the box")
}
