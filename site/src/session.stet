// One game, lesson or demo, from the first marble on. The page turns it a tick at a time, and
// passes on the player's presses. Each kind of rule has a part, with its code and what's claimed of
// it.
import ./diary { Diary, misses_none, still_misses_none }
import ./history { Beat, can_follow, has_just_juggled, has_just_settled }
import ./machine { Intake, Machine, Roller, ticks_per_beat, ticks_per_exit }
import ./pattern { Pattern, Trip }
import ./requests { first_requests }
import ./scorecard { Scorecard }

part session/time, session/lamps, session/credits, session/score, session/practice

pub const first_marbles = 3
pub const fewest_marbles = 2

// No trip is longer than nine beats, so a tenth marble would have to clash.
pub const most_marbles = 9

// In a lesson the player follows cues for one pattern, and in a demo the machine follows them
// itself.
pub type Mode = game | lesson(Pattern) | demo(Pattern)

// A lesson's marble was tipped too early, or was carried past its exit.
pub data Slip { wanted: Trip, was_early: Bool, tick: Int }

// The things that a page might want to announce, or play a sound for.
pub type Event =
  | tipped(Roller)
  | beat(Intake)
  | earned_marble
  | credited(Pattern)
  | met_request(Pattern)
  | slipped

pub type Session {
  pub readonly mode: Mode,
  pub readonly machine: Machine,
  pub readonly diary: Diary = Diary(),
  pub readonly lamps: Int = 0,
  pub readonly clashes: Int = 0,
  pub readonly most_in_play: Int = 0,
  pub readonly has_won: Bool = false,
  pub readonly has_tipped: Bool = false,
  pub readonly slip: Slip? = none,
  // These are the patterns that have been recognized, with the latest last.
  pub readonly patterns: List<Pattern> = [],
  pub readonly scorecard: Scorecard = Scorecard(),
}
  claim @lamps >= 0
  claim @machine.marble_count() <= most_marbles
  // The diary is told of every beat, just as it happened.
  claim @diary.history == @machine.history
  // No run begins while a marble is waiting to go in.
  claim if @mode is :game and not @machine.hopper.is_empty() { @lamps == 0 }
  // A game's row of lamps is full only if it's been won, and is never more than full.
  claim if @has_won { @mode is :game and @lamps == 22 }
  claim if @mode is :game and not @has_won { @lamps < 2 * @machine.marble_count() + 4 }
  // Lessons and demos never score.
  claim @mode is :game or @scorecard.credited.is_empty()

pub fn Session.game(take requests: List<Pattern> = first_requests) -> Session {
  claim result.mode is :game and result.machine.marble_count() == 3
  claim result.lamps == 0 and not result.has_won and result.patterns.is_empty()
  claim not result.has_tipped
  claim result.scorecard.requests == requests and result.scorecard.credited.is_empty()

  Session { mode: :game, machine: loaded(first_marbles), scorecard: Scorecard(requests) }
}

pub fn Session.lesson(pattern: Pattern) -> Session {
  Session { mode: :lesson(pattern), machine: loaded(pattern.marbles()) }
}

// A demo is already under way when it's first seen, so the juggler has its pattern.
pub fn Session.demo(pattern: Pattern) -> Session {
  var demo = Session { mode: :demo(pattern), machine: loaded(pattern.marbles()) }
  beats = pattern.beats_to_earn() + pattern.highest()
  for _ in 0..beats * ticks_per_beat {
    invariant demo.diary.history == demo.machine.history

    _ = demo.advance()
  }

  demo
}

fn loaded(marbles: Int) -> Machine {
  require 0 <= marbles <= most_marbles
  claim result.marble_count() == marbles

  var machine = Machine()
  for _ in 0..marbles { machine.load() }
  machine
}

pub fn Session.has_lost(self) -> Bool {
  @mode is :game and @machine.marble_count() < fewest_marbles
}

pub fn Session.is_over(self) -> Bool {
  claim result == (@has_won or (@mode is :game and @machine.marble_count() <= 1))

  @has_won or @has_lost()
}

// Whether the player would lose anything if this were thrown away.
pub fn Session.is_game_in_progress(self) -> Bool {
  @mode is :game and @has_tipped and not @is_over()
}

pub fn Session.takes_presses(self) -> Bool { @mode is not :demo(_) and not @is_over() }

pub fn Session.press(edit self) -> List<Event> {
  // A press tips the marble that the machine is aiming, unless this is a demo or the game is over.
  claim if old @mode is not :demo(_)
      and not (old self).is_over()
      and (old @machine).aim() is some(aim) {
    result.first() == Event.tipped(aim) and @machine.rollers == (old @machine).rollers + [aim]
  } else {
    result.is_empty() and identical(self, old self)
  }

  claim @has_tipped == (old @has_tipped or not result.is_empty())

  // It takes no time, and earns nothing by itself.
  claim @machine.tick == (old @machine).tick
  claim identical(self, Session {
    ..old self,
    machine: @machine,
    slip: @slip,
    has_tipped: @has_tipped,
  })

  claim @machine.marble_count() == (old @machine).marble_count()
  claim @machine.history == (old @machine).history
  claim every event in result { event is :tipped(_) | :slipped }

  if not @takes_presses() { return [] }

  cue = @cue()
  tipped = @machine.tip() else return []
  @has_tipped = true
  if cue is some(wanted) and tipped.exit != wanted {
    @slip = Slip { wanted, was_early: tipped.exit < wanted, tick: @machine.tick }
    return [:tipped(tipped), :slipped]
  }

  [:tipped(tipped)]
}

// Turns the screw by one tick.
pub fn Session.advance(edit self) -> List<Event> {
  claim keeps_time(old self, self, result)
  claim keeps_lamp_rules(old self, self, result)
  claim keeps_credit_rules(old self, self, result)
  claim keeps_score_rules(old self, self, result)

  match @mode {
    :game if @is_over() => @turn()
    :game => @advance_game()
    :lesson(_) | :demo(_) => @advance_practice()
  }
}

// A tick in which nothing is at stake, though patterns are still listed.
fn Session.turn(edit self) -> List<Event> {
  proved require @mode is not :game or @is_over()

  intake = @machine.advance(@may_feed_next()) else return []

  // The history that the claims work out from the news is the machine's own.
  prove @machine.history == history_after(old @machine, Event.beat(intake))
  note_beat(edit @diary, edit @patterns, @machine, intake, @mode)
}

// A tick of a game that isn't over. So the beat that ends it is the last that counts.
fn Session.advance_game(edit self) -> List<Event> {
  proved require @mode is :game and not @is_over()

  intake = @machine.advance(@may_feed_next()) else return []

  // The history that the claims work out from the news is the machine's own.
  prove @machine.history == history_after(old @machine, Event.beat(intake))
  var events = note_beat(edit @diary, edit @patterns, @machine, intake, @mode)
  if intake is :clash(_) { @clashes += 1 }
  @most_in_play = max(@most_in_play, @machine.in_play())

  run = run_after(@lamps, intake, @machine)
  (@lamps, @has_won) = (run.lamps, run.wins)
  if run.earns_marble {
    @machine.load()
    events.push(:earned_marble)
  }

  events.append(keep_score(edit @scorecard, events))
  events
}

// Whether it's a game that isn't over.
spec fn is_playing(session: Session) -> Bool {
  session.mode is :game and not session.has_won and session.machine.marble_count() >= 2
}

spec fn is_beat(events: [Event]) -> Bool { events.first() is some(:beat(_)) }
