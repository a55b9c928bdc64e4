// Where "Paused" is, for a player who has to see the screw before carrying on.
import test_tabs { BoundingBox, BrowserTab, css, wait }
import ./page_helpers {
  Ear, beats_gone, is_in_view, open_page, open_phone, press_all, start_game, wait_for_exit,
}
import ./speaker { Speaker }

with test_tabs, Speaker = Ear {}

const parts_to_see = ".casing, .riders .marble, .exit, .cue"

fn covers(tab: BrowserTab, boxes: [BoundingBox]) -> Bool {
  notice = tab.bounding_box(css(".paused"))
  boxes.any(box => box.overlaps(notice))
}

test "a pause leaves a marble that's about to spill in sight, and Carry on doesn't tip it" {
  set_time_limit(120s)
  tab = start_game()
  wait_for_exit(tab, "9")
  for (width, height) in [(320, 568), (375, 667), (844, 390), (1280, 720)] {
    tab.resize(width, height)
    expect [".exit", ".cue", ".riders .marble"].map(part => tab.count(css(part))) == [8, 1, 3]
    (boxes, beats) = (tab.bounding_boxes(css("{parts_to_see}, #tip")), beats_gone(tab))
    tab.click("Pause")
    expect tab.bounding_boxes(css("{parts_to_see}, #tip")) == boxes and not covers(tab, boxes)
    expect is_in_view(tab, ".paused, {parts_to_see}, #tip", width, height)

    tab.click("Carry on")
    wait(100ms)
    expect not tab.is_visible("Paused") and tab.count(css(".rollers .marble")) == 0
    expect beats_gone(tab) > beats
  }
}

// The whole height of the picture, as far to each side of the screw as a star's count can reach.
// That's 160 of the picture's 820 across, or of its 696 down.
fn middle_of(machine: BoundingBox) -> BoundingBox {
  reach = 160.0 * min(machine.width / 820.0, machine.height / 696.0)
  BoundingBox { ..machine, x: machine.x + machine.width / 2.0 - reach, width: 2.0 * reach }
}

test "in a window of any shape, Paused is in view, moves nothing, and is clear of the screw and exits" {
  set_time_limit(120s)
  tab = if each(false, true) { open_phone() } else { open_page() }  // Touch has bigger buttons.
  tab.click("By hand")
  tab.click("Play")
  press_all(tab, "right ".repeat(8))

  // The layout changes at widths of 560 and 760, and at a height of 600.
  var misfits = List<(Int, Int)>()
  for width in [320, 390, 559, 560, 667, 760, 761, 900, 1280, 1920] {
    for height in [240, 320, 390, 600, 601, 720, 1100] {
      tab.resize(width, height)
      machine = tab.bounding_box(css(".machine"))
      needed = tab.bounding_boxes(css("{parts_to_see}, .buttons button")) + [middle_of(machine)]
      tab.press("p")
      if tab.bounding_box(css(".machine")) != machine
          or not is_in_view(tab, ".paused, .paused > *, {parts_to_see}", width, height)
          or tab.overflows_horizontally(css(".paused, .paused button"))
          or covers(tab, needed) {
        misfits.push((width, height))
      }

      tab.press("p")
    }
  }

  expect misfits == []
}
