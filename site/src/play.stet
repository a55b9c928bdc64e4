// What the player can do with the machine: start a game, a lesson or a demo, and tip.
import widgets/dialog
import ./clock
import ./coach { advise }
import ./current
import ./pattern { Pattern }
import ./session { Session }
import ./speaker { Speaker }

pub live advice = advise(current.session(), clock.is_by_hand())

pub action start_game() {
  skip if running

  if current.has_game_to_lose() {
    clock.pause()

    // A destructive question starts with the focus on declining, so a stray Space keeps the game.
    is_sure = await dialog.confirm(
      "Start a new game?",
      accept: "Start again",
      decline: "Keep my game",
      is_destructive: true,
    )

    if not is_sure { return }
  }

  current.start_game()
  begin()
}

pub fn start_lesson(pattern: Pattern) {
  current.start_practice(Session.lesson(pattern))
  begin()
}

pub fn start_demo(pattern: Pattern) {
  current.start_practice(Session.demo(pattern))
  begin()
}

pub fn return_to_game() {
  if not current.has_game_waiting { return }
  current.return_to_game()
  begin()
  clock.pause()
}

fn begin() {
  Speaker.wake()
  clock.restart()
  if current.session().takes_presses() { Window.focus("tip") }
}

// While the machine is paused, a press only sets it going again.
pub fn tip() {
  if not current.session().takes_presses() { return }
  if clock.is_paused {
    clock.resume()
    return
  }

  clock.finish_hand_turn()
  current.press()
}
