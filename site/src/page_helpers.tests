// Helpers for the page tests.
import test_tabs { BrowserTab, css, open_blank_tab, open_tab, wait }
import ./speaker { Speaker }
import ./tune { Note }

// Stands in for the speaker, and remembers each note, and the pitch of each chime.
pub data Ear { is_awake: Bool = false, notes: List<Note> = [], chimes: List<F64> = [] }

pub Ear is Speaker {
  fn wake(edit self) { @is_awake = true }

  fn play(edit self, note: Note) {
    if not @is_awake { return }
    @notes.push(note)
    if note.voice == :chime { @chimes.push(note.hertz) }
  }
}

// Every frame has to be drawn, so a low frame rate keeps the tests quick.
pub fn open_page() -> BrowserTab {
  tab = open_tab("/")
  tab.set_frame_rate(10)
  tab
}

pub fn open_phone() -> BrowserTab {
  tab = open_blank_tab()
  tab.add_touch_screen()
  tab.resize(375, 667)
  tab.visit("/")
  tab.set_frame_rate(10)
  tab
}

pub fn start_game() -> BrowserTab {
  tab = open_page()
  tab.click("Play")
  tab
}

pub fn learn(tab: BrowserTab, name: Str) {
  tab.click("Pattern book")
  tab.click("Learn {name}")
}

pub fn advice(tab: BrowserTab) -> Text { tab.texts(css(".advice")).join("") }

pub fn figures(tab: BrowserTab) -> List<Text> { tab.texts(css(".figures dd")) }

pub fn score(tab: BrowserTab) -> Text { tab.texts(css(".score dd")).join("") }

// The request that's shown, with a ✓ after it if it's ticked.
pub fn request(tab: BrowserTab) -> Text {
  tab.texts(css(".request dd")).join("") + (if tab.count(css(".tick")) > 0 { " ✓" } else { "" })
}

pub fn rolling(tab: BrowserTab) -> Int { tab.count(css(".rollers .marble")) }

pub fn tally(tab: BrowserTab) -> List<Text> { tab.texts(css(".tally > *")) }

// What the pattern book says about the most marbles that have been kept going.
pub fn most_kept(tab: BrowserTab) -> Text {
  tab.click("Pattern book")
  text = tab.texts(css(".book hgroup p + p")).join("")
  tab.click("Close")
  text
}

// How many beats have gone by. The timeline slides left by 28 in each.
pub fn beats_gone(tab: BrowserTab) -> F64 {
  slide = tab.attribute(css(".timeline > g"), "transform") else panic("there's no timeline")
  x = slide.strip_prefix("translate(")?.strip_suffix(" 0)")?.to_float()
    else panic("it has no slide")
  -x / 28.0
}

// Where the screw and the first three marbles are, with the trips so far and all that the panel
// says.
pub fn snapshot(tab: BrowserTab) -> List<Text> {
  moving = [".timeline > g", ".machine .color-0", ".machine .color-1", ".machine .color-2"]
  moving.filter_map(part => tab.attribute(css(part), "transform"))
    + tab.texts(css(".timeline .digit"))
    + figures(tab)
    + [advice(tab), score(tab)]
}

pub fn press_all(tab: BrowserTab, keys: Str) {
  for key in keys.words() { tab.press(key) }
}

pub fn wait_for_beat(tab: BrowserTab, beat: Int) {
  while beats_gone(tab) <= F64(beat) { wait(100ms) }
  expect beats_gone(tab) < F64(beat + 1)
}

// Waits until the highest marble is beside an exit.
pub fn wait_for_exit(tab: BrowserTab, exit: Str) {
  for _ in 0..200 {
    if tab.texts(css(".exit.current text")) == [exit] { return }
    wait(100ms)
  }

  panic("no marble reached exit {exit}")
}

// Tips one marble after another, at the exits with these numbers.
fn tip_each(tab: BrowserTab, exits: Str, press: fn()) {
  for exit in exits.chars {
    wait_for_exit(tab, "{exit}")
    press()
  }
}

pub fn tip_by_click(tab: BrowserTab, exits: Str) { tip_each(tab, exits, () => tab.click("Tip")) }

// This is the quicker way, since a click on Tip can move a test to Chromium.
pub fn tip_by_space(tab: BrowserTab, exits: Str) { tip_each(tab, exits, () => tab.press("space")) }

// Loses a game of three marbles. Tipped at 5, 4 and 3, they all come back on the same beat. This
// returns just after that clash.
pub fn lose(tab: BrowserTab) {
  tip_by_space(tab, "543")
  wait_for_end(tab)
}

// Makes the same tips By hand, in a new game. That takes no frames, so it's quick in Chromium.
pub fn lose_by_hand(tab: BrowserTab) {
  press_all(tab, "right ".repeat(6) + "space right space right space" + " right".repeat(5))
  expect tab.is_disabled("Tip")
}

pub fn wait_for_end(tab: BrowserTab) {
  for _ in 0..200 {
    if tab.is_disabled("Tip") { return }
    wait(100ms)
  }

  panic("the game didn't end")
}

// Waits for the result card of a game that's over, and returns its score, requests and any best.
pub fn wait_for_card(tab: BrowserTab) -> List<Text> {
  wait(1s)
  expect tab.is_visible("Play again")
  tally(tab)
}

pub fn has_scrolled(tab: BrowserTab) -> Bool { tab.bounding_box(css(".page")).y < 0.0 }

// Whether all of each match is inside a window of this size.
pub fn is_in_view(tab: BrowserTab, selector: Str, width: Int, height: Int) -> Bool {
  tab.bounding_boxes(css(selector)).all(box => {
    0.0 <= box.x <= F64(width) - box.width and 0.0 <= box.y <= F64(height) - box.height
  })
}
