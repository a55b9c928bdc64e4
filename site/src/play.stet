// What the player can do with the machine, and the clock that turns it.
import widgets/dialog
import ./coach { advise }
import ./current
import ./machine { ticks_per_exit }
import ./pattern { Pattern }
import ./preferences
import ./session { Session }
import ./speaker { Speaker }

pub var is_paused = Window.matches_media("(prefers-reduced-motion: reduce)")

pub live is_by_hand = preferences.pace.waits_for_hand(current.session())
pub live advice = advise(current.session(), @is_by_hand)

// This is what's left of the turn that the player has given the screw.
var hand_ticks = 0

pub action start_game() {
  skip if running

  if current.has_game_to_lose() {
    @is_paused = true

    // A destructive question starts with the focus on declining, so a stray Space keeps the game.
    is_sure = await dialog.confirm(
      "Start a new game?",
      accept: "Start again",
      decline: "Keep my game",
      is_destructive: true,
    )

    if not is_sure { return }
  }

  current.start_game()
  begin()
}

pub fn start_lesson(pattern: Pattern) {
  current.start_practice(Session.lesson(pattern))
  begin()
}

pub fn start_demo(pattern: Pattern) {
  current.start_practice(Session.demo(pattern))
  begin()
}

pub fn return_to_game() {
  if not current.has_game_waiting { return }
  current.return_to_game()
  begin()
  @is_paused = true
}

fn begin() {
  Speaker.wake()
  @is_paused = false
  @hand_ticks = 0
  if current.session().takes_presses() { Window.focus("tip") }
}

pub fn toggle_pause() { @is_paused = not @is_paused }

// A demo has no player to wait for, so it carries on.
pub fn wait_for_player() {
  if current.session().takes_presses() { @is_paused = true }
}

// While the machine is paused, a press only sets it going again.
pub fn tip() {
  if not current.session().takes_presses() { return }
  if @is_paused {
    @is_paused = false
    return
  }

  finish_hand_turn()
  current.press()
}

// Lifts the marbles to the next exit.
pub fn turn_by_hand() {
  finish_hand_turn()
  if not @is_by_hand { return }
  @is_paused = false
  @hand_ticks = ticks_per_exit - current.session().machine.tick % ticks_per_exit
}

// A quick player needn't wait for the screw to stop before the next move. Once the screw is
// turning by itself, a press means the exit that's lit.
fn finish_hand_turn() {
  while @hand_ticks > 0 and @is_by_hand { tick() }
}

fn tick() {
  @hand_ticks = max(@hand_ticks - 1, 0)
  current.advance()
}

task turn_screw {
  run while not @is_paused

  var last_frame = await Window.next_frame(), ticks_owed = 0.0
  loop {
    now = await Window.next_frame()

    // A hidden tab gets no frames, so a long gap counts as a short one.
    ticks_owed += min(now - last_frame, 100.0) * preferences.pace.ticks_per_ms(current.session())
    last_frame = now
    while ticks_owed >= 1.0 {
      if @hand_ticks > 0 or not @is_by_hand { tick() }
      ticks_owed -= 1.0
    }
  }
}

// Presses don't reach a window that has lost the focus, so the game waits for its player.
task pause_when_left {
  loop {
    await Window.wait_for(["blur"])
    wait_for_player()
  }
}
