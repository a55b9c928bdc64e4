// When the screw turns: by itself, by hand, or not at all while it's paused.
import ./current
import ./machine { ticks_per_exit }
import ./preferences

pub var is_paused = Window.matches_media("(prefers-reduced-motion: reduce)")

// This is what's left of the turn that the player has given the screw.
var hand_ticks = 0

pub fn is_by_hand() -> Bool { preferences.pace.waits_for_hand(current.session()) }

pub fn pause() { @is_paused = true }

pub fn resume() { @is_paused = false }

pub fn toggle_pause() { @is_paused = not @is_paused }

// Sets another session going, without the rest of a turn that was meant for the last.
pub fn restart() {
  @hand_ticks = 0
  resume()
}

// A demo has no player to wait for, so it carries on.
pub fn wait_for_player() {
  if current.session().takes_presses() { pause() }
}

// Lifts the marbles to the next exit.
pub fn turn_by_hand() {
  finish_hand_turn()
  if not is_by_hand() { return }
  resume()
  @hand_ticks = ticks_per_exit - current.session().machine.tick % ticks_per_exit
}

// A quick player needn't wait for the screw to stop before the next move. Once the screw is
// turning by itself, a press means the exit that's lit.
pub fn finish_hand_turn() {
  while @hand_ticks > 0 and is_by_hand() { tick() }
}

fn tick() {
  @hand_ticks = max(@hand_ticks - 1, 0)
  current.advance()
}

task turn_screw {
  run while not @is_paused

  var last_frame = await Window.next_frame(), ticks_owed = 0.0
  loop {
    now = await Window.next_frame()

    // A hidden tab gets no frames, so a long gap counts as a short one.
    ticks_owed += min(now - last_frame, 100.0) * preferences.pace.ticks_per_ms(current.session())
    last_frame = now
    while ticks_owed >= 1.0 {
      if @hand_ticks > 0 or not is_by_hand() { tick() }
      ticks_owed -= 1.0
    }
  }
}

// Presses don't reach a window that has lost the focus, so the game waits for its player.
task pause_when_left {
  loop {
    await Window.wait_for(["blur"])
    wait_for_player()
  }
}
