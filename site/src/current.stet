// The session that's on the page, and the game that waits while that's a lesson or a demo.
import ./game { Game }
import ./pattern { Pattern }
import ./preferences
import ./progress
import ./session { Event, Session }
import ./sound

const opening_act = Pattern.parse("534") else panic("the opening act can't be juggled")

// Practice is a lesson or a demo.
type Activity = playing(Game) | practicing(session: Session, waiting: Game?)

var activity = Activity.practicing(Session.demo(opening_act), none)

// This is read on every tick, where a live value would cost more.
pub fn session() -> Session {
  match @activity {
    :playing(game) => game.session
    :practicing(practice, _) => practice
  }
}

// The game that's on the page or waiting.
fn latest_game() -> Game? {
  match @activity {
    :playing(game) => game
    :practicing(_, waiting) => waiting
  }
}

pub live has_game_waiting = @activity is :practicing(_, some(_))
pub live counted_pace = latest_game()?.counted_pace(preferences.pace) else preferences.pace
pub live is_new_best = latest_game()?.best_beaten_at == @counted_pace

// The latest pattern of this session, if the player had never juggled it before.
pub var new_find: Pattern? = none

pub fn has_game_to_lose() -> Bool {
  latest_game() is some(game) and game.session.is_game_in_progress()
}

pub fn start_game() {
  switch_to(:playing(Game { session: Session.game(progress.next_requests) }))
}

// A game that's over doesn't wait.
pub fn start_practice(take practice: Session) {
  switch_to(:practicing(practice, if session().is_over() { none } else { latest_game() }))
}

pub fn return_to_game() { switch_to(:playing(latest_game() else return)) }

fn switch_to(take next: Activity) {
  @activity = next
  @new_find = none
}

pub fn press() {
  events = match edit @activity {
    :playing(game) => game.press(preferences.pace)
    :practicing(practice, _) => practice.press()
  }

  sound.play(events)
  save_best(events)
}

// Turns the screw by one tick. A finished game's marbles go on in silence, unless they earn a
// pattern.
pub fn advance() {
  if session().is_over() {
    sound.play(tick().filter(event => event is :credited(_)))
  } else {
    sound.play(tick())
  }
}

fn tick() -> List<Event> {
  events = match edit @activity {
    :playing(game) => game.session.advance()
    :practicing(practice, _) => practice.advance()
  }

  save_progress(events)
  save_best(events)
  events
}

fn save_progress(events: [Event]) {
  // Every pattern that's credited is handed to the book.
  claim every event in events {
    if event is :credited(pattern) { progress.add_pattern(pattern) called }
  }

  // Every request that's met is noted for the next game.
  claim every event in events {
    if event is :met_request(request) { progress.note_met(request) called }
  }

  for event in events {
    match event {
      :credited(pattern) => @new_find = if progress.add_pattern(pattern) { pattern } else { none }
      :met_request(request) => progress.note_met(request)
      :beat(_) => progress.note_marbles(session().most_in_play)
      else => {}
    }
  }
}

// A tip can make a best too, by moving the game to an easier pace.
fn save_best(events: [Event]) {
  if not events.any(event => event is :credited(_) | :tipped(_)) { return }
  :playing(game) = @activity else return
  if progress.note_score(@counted_pace, game.session.scorecard.score()) {
    @activity = :playing(Game { ..game, best_beaten_at: @counted_pace })
  }
}
