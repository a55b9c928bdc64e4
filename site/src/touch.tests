// What a finger does on a small phone, where the page is taller than the window.
import test_tabs { BrowserTab, css, open_blank_tab }
import ./playing { Ear, wait_for_exit }
import ./speaker { Speaker }

with test_tabs, Speaker = Ear {}

fn open_phone() -> BrowserTab {
  tab = open_blank_tab()
  tab.add_touch_screen()
  tab.resize(375, 667)
  tab.visit("/")
  tab.set_frame_rate(10)
  tab
}

fn has_scrolled(tab: BrowserTab) -> Bool { tab.bounding_box(css(".page")).y < 0.0 }

test "a finger that slides on the machine tips one marble as it lands, and doesn't scroll" {
  set_time_limit(120s)
  tab = open_phone()
  tab.tap("Play")
  wait_for_exit(tab, "2")
  tab.finger_down(css(".tappable"), 100.0, 230.0)
  expect tab.texts(css(".timeline .digit")) == ["2"]
  tab.finger_move(css(".tappable"), 100.0, 30.0)
  tab.finger_up()
  expect tab.count(css(".rollers .marble")) == 1 and not has_scrolled(tab)
}

test "a finger that slides on the machine during a demo scrolls the page" {
  set_time_limit(120s)
  tab = open_phone()
  tab.finger_down(css(".tappable"), 100.0, 230.0)
  tab.finger_move(css(".tappable"), 100.0, 30.0)
  tab.finger_up()
  expect has_scrolled(tab)
}
