// The session that is on the page, and the clock that turns it.
import widgets/dialog
import ./coach { advise }
import ./machine { ticks_per_exit }
import ./pace { Pace, easier }
import ./pattern { Pattern }
import ./preferences
import ./progress
import ./session { Event, Session }
import ./speaker { Speaker }
import ./tune { notes_for }

const opening_act = Pattern.parse("534") else panic("the opening act can't be juggled")

pub var session = Session.demo(opening_act)
pub var is_paused = Window.matches_media("(prefers-reduced-motion: reduce)")

// A game that is under way waits here while the player watches or learns a pattern.
var game_set_aside: Session? = none
pub live has_game_waiting = @game_set_aside is not none

// The latest pattern of this session, if the player had never juggled it before.
pub var new_find: Pattern? = none

// These are about the latest game, whether it's on the page or waiting.
var easiest_tipped_at: Pace? = none
var best_beaten_at: Pace? = none

pub live counted_pace = @easiest_tipped_at else preferences.pace
pub live is_new_best = @best_beaten_at == @counted_pace

pub live is_by_hand = preferences.pace.waits_for_hand(@session)
pub live advice = advise(@session, @is_by_hand)

// This is what's left of the turn that the player has given the screw.
var hand_ticks = 0

pub action start_game() {
  skip if running

  if has_game_to_lose() {
    @is_paused = true

    // A destructive question starts with the focus on declining, so a stray Space keeps the game.
    is_sure = await dialog.confirm(
      "Start a new game?",
      accept: "Start again",
      decline: "Keep my game",
      is_destructive: true,
    )

    if not is_sure { return }
  }

  @game_set_aside = none
  @easiest_tipped_at = none
  @best_beaten_at = none
  begin(Session.game(progress.next_requests))
}

fn has_game_to_lose() -> Bool { (@game_set_aside else @session).is_game_in_progress() }

pub fn start_lesson(pattern: Pattern) { step_aside_for(Session.lesson(pattern)) }

pub fn start_demo(pattern: Pattern) { step_aside_for(Session.demo(pattern)) }

pub fn return_to_game() {
  begin(@game_set_aside.take() else return)
  @is_paused = true
}

fn step_aside_for(take next: Session) {
  if @session.mode is :game and not @session.is_over() { @game_set_aside = @session }
  begin(next)
}

fn begin(take next: Session) {
  Speaker.wake()
  @session = next
  @is_paused = false
  @new_find = none
  @hand_ticks = 0
  if @session.takes_presses() { Window.focus("tip") }
}

pub fn toggle_pause() { @is_paused = not @is_paused }

// A demo has no player to wait for, so it carries on.
pub fn wait_for_player() {
  if @session.takes_presses() { @is_paused = true }
}

// While the machine is paused, a press only sets it going again.
pub fn tip() {
  if not @session.takes_presses() { return }
  if @is_paused {
    @is_paused = false
    return
  }

  finish_hand_turn()
  react(@session.press())
}

// Lifts the marbles to the next exit.
pub fn turn_by_hand() {
  finish_hand_turn()
  if not @is_by_hand { return }
  @is_paused = false
  @hand_ticks = ticks_per_exit - @session.machine.tick % ticks_per_exit
}

// A quick player needn't wait for the screw to stop before the next move. Once the screw is
// turning by itself, a press means the exit that's lit.
fn finish_hand_turn() {
  while @hand_ticks > 0 and @is_by_hand { tick() }
}

fn tick() {
  @hand_ticks = max(@hand_ticks - 1, 0)
  was_over = @session.is_over()
  react(@session.advance(), was_over: was_over)
}

fn react(events: [Event], was_over: Bool = false) {
  // Every pattern that's credited is handed to the book.
  claim every event in events {
    if event is :credited(pattern) { progress.add_pattern(pattern) called }
  }

  // Every request that's met is noted for the next game.
  claim every event in events {
    if event is :met_request(request) { progress.note_met(request) called }
  }

  for event in events {
    // A finished game's marbles go on in silence, unless they earn a pattern.
    if preferences.is_sound_on and (not was_over or event is :credited(_)) {
      for note in notes_for(event) { Speaker.play(note) }
    }

    match event {
      :credited(pattern) => @new_find = if progress.add_pattern(pattern) { pattern } else { none }
      :met_request(request) => progress.note_met(request)
      :beat(_) => progress.note_marbles(@session.most_in_play)
      :tipped(_) if @session.mode is :game => {
        @easiest_tipped_at = easier(@counted_pace, preferences.pace)
      }
      else => {}
    }

    // A tip can make a best too, by moving the game to an easier pace.
    if @session.mode is :game and event is :credited(_) | :tipped(_) { note_score() }
  }
}

fn note_score() {
  if progress.note_score(@counted_pace, @session.scorecard.score()) {
    @best_beaten_at = @counted_pace
  }
}

task turn_screw {
  run while not @is_paused

  var last_frame = await Window.next_frame(), ticks_owed = 0.0
  loop {
    now = await Window.next_frame()

    // A hidden tab gets no frames, so a long gap counts as a short one.
    ticks_owed += min(now - last_frame, 100.0) * preferences.pace.ticks_per_ms(@session)
    last_frame = now
    while ticks_owed >= 1.0 {
      if @hand_ticks > 0 or not @is_by_hand { tick() }
      ticks_owed -= 1.0
    }
  }
}

// Presses don't reach a window that has lost the focus, so the game waits for its player.
task pause_when_left {
  loop {
    await Window.wait_for(["blur"])
    wait_for_player()
  }
}
