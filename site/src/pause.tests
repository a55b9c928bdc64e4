// Where "Paused" is, for a player who has to see the screw before carrying on.
import test_tabs { BoundingBox, BrowserTab, css, wait }
import ./playing { Ear, beats_gone, is_in_view, start_game, wait_for_exit }
import ./speaker { Speaker }

with test_tabs, Speaker = Ear {}

const parts_to_see = ".casing, .riders .marble, .exit, .cue, #tip"

fn covers(tab: BrowserTab, boxes: [BoundingBox]) -> Bool {
  notice = tab.bounding_box(css(".paused"))
  boxes.any(box => box.overlaps(notice))
}

test "a pause leaves a marble that's about to spill in sight, and Carry on doesn't tip it" {
  set_time_limit(120s)
  tab = start_game()
  wait_for_exit(tab, "9")
  for (width, height) in [(320, 568), (375, 667), (844, 390), (1280, 720)] {
    tab.resize(width, height)
    expect [".exit", ".cue", ".riders .marble"].map(part => tab.count(css(part))) == [8, 1, 3]
    (boxes, beats) = (tab.bounding_boxes(css(parts_to_see)), beats_gone(tab))
    tab.click("Pause")
    expect tab.bounding_boxes(css(parts_to_see)) == boxes and not covers(tab, boxes)
    expect is_in_view(tab, ".paused, {parts_to_see}", width, height)

    tab.click("Carry on")
    wait(100ms)
    expect not tab.is_visible("Paused") and tab.count(css(".rollers .marble")) == 0
    expect beats_gone(tab) > beats
  }
}
