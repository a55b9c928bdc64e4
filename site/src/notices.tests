// The patterns that the result card lists.
import test_tabs { BrowserTab, css, wait }
import ./page_helpers { Ear, start_game }
import ./speaker { Speaker }

with test_tabs, Speaker = Ear {}

fn start_by_hand() -> BrowserTab {
  tab = start_game()
  tab.click("By hand")
  tab
}

fn turn(tab: BrowserTab) {
  tab.press("right")
  wait(300ms)
}

fn is_lit(tab: BrowserTab, exit: Str) -> Bool { tab.texts(css(".exit.current text")) == [exit] }

fn juggle(tab: BrowserTab, exits: Str) {
  for exit in exits.chars {
    while not is_lit(tab, "{exit}") { turn(tab) }
    tab.press("space")
  }
}

// What the result card lists. However many marbles there are, taking every crossed-out exit ends
// the game.
fn listed_at_end(tab: BrowserTab) -> List<Text> {
  while tab.is_enabled("Tip") {
    if tab.is_visible(css(".exit.current.booked")) or is_lit(tab, "9") {
      tab.press("space")
    } else {
      turn(tab)
    }
  }

  wait(1s)
  tab.texts(css(".result li"))
}

test "the result card gives a pattern's digits after its name" {
  tab = start_by_hand()
  juggle(tab, "423423423")
  expect listed_at_end(tab) == ["The W 423"]
}

test "the result card tells apart two patterns that share a name" {
  set_time_limit(120s)
  tab = start_by_hand()
  juggle(tab, "44" + "636363" + "4333333" + "4".repeat(15) + "5".repeat(18) + "66666777")
  juggle(tab, "978978978")
  crickets = listed_at_end(tab).filter(entry => entry.contains("Cricket"))
  expect crickets == ["The Plucky Cricket 603", "The Plucky Cricket 9780"]
}

// These can follow one another in any order. The last has a made-up name.
const rounds: List<Text> = ["33", "42", "423", "4233"]

test "the result card lists each pattern once, just as the placard showed it" {
  set_time_limit(120s)
  tab = start_by_hand()
  var placards = List<Text>()
  for _ in 0..2 {
    juggle(tab, rounds[each(0..rounds.size)].repeat(4))
    placards.append(tab.texts(css(".placard")))
  }

  listed = listed_at_end(tab)
  expect placards.size == 2 and placards.all(placard => listed.has(placard))
  expect Set.of(listed).size == listed.size
}
