import test_tabs { css }
import ./page_helpers { start_game, tip_by_click }

test "the real speaker plays without a complaint from the browser" with test_tabs {
  set_time_limit(120s)
  tab = start_game()
  tip_by_click(tab, "2")
  expect tab.count(css(".rollers .marble")) == 1 and tab.browser_messages().is_empty()
}
