// One spell at the machine, from the first marble on. The page turns it a tick at a time, and
// passes on the player's presses.
import ./diary { Diary }
import ./machine { Intake, Machine, Roller, ticks_per_beat, ticks_per_exit }
import ./pattern { Pattern, Trip }
import ./run { lamps_after, lamps_needed }

pub const first_marbles = 3
pub const fewest_marbles = 2

// No trip is longer than nine beats, so a tenth marble would have to clash.
pub const most_marbles = 9

// A lesson runs on for this long after a slip, so that the player can see what went wrong.
const restart_ticks = 2 * ticks_per_beat

// In a lesson the player follows cues for one pattern, and in a demo the machine follows them
// itself.
pub type Mode = game | lesson(Pattern) | demo(Pattern)

// A lesson's marble was tipped too early, or was carried past its exit.
pub data Slip { wanted: Trip, was_early: Bool, tick: Int }

// The things that a page might want to announce, or play a sound for.
pub type Event = tipped(Roller) | beat(Intake) | earned_marble | credited(Pattern) | slipped

pub type Session {
  pub readonly mode: Mode,
  pub readonly machine: Machine,
  pub readonly diary: Diary = Diary(),
  pub readonly lamps: Int = 0,
  pub readonly clashes: Int = 0,
  pub readonly most_in_play: Int = 0,
  pub readonly has_won: Bool = false,
  pub readonly slip: Slip? = none,
  // These are the patterns that have been recognized, with the latest last.
  pub readonly patterns: List<Pattern> = [],
}
  claim @lamps >= 0
  claim @machine.marble_count() <= most_marbles

pub fn Session.game() -> Session { Session { mode: :game, machine: loaded(first_marbles) } }

pub fn Session.lesson(pattern: Pattern) -> Session {
  Session { mode: :lesson(pattern), machine: loaded(pattern.marbles()) }
}

// A demo is already under way when it's first seen, so the juggler has its pattern.
pub fn Session.demo(pattern: Pattern) -> Session {
  var demo = Session { mode: :demo(pattern), machine: loaded(pattern.marbles()) }
  beats = pattern.beats_to_earn() + pattern.highest()
  for _ in 0..beats * ticks_per_beat { _ = demo.advance() }
  demo
}

fn loaded(marbles: Int) -> Machine {
  require 0 <= marbles <= most_marbles
  claim result.marble_count() == marbles

  var machine = Machine()
  for _ in 0..marbles { machine.load() }
  machine
}

pub fn Session.has_lost(self) -> Bool {
  @mode is :game and @machine.marble_count() < fewest_marbles
}

pub fn Session.is_over(self) -> Bool { @has_won or @has_lost() }

pub fn Session.takes_presses(self) -> Bool { @mode is not :demo(_) and not @is_over() }

// A game's lamps count toward a marble, and a lesson's toward its pattern. A won game keeps its row
// even if a clash was already on its way.
pub fn Session.lamp_count(self) -> Int {
  match @mode {
    :game => lamps_needed(if @has_won { most_marbles } else { @machine.marble_count() })
    :lesson(pattern) | :demo(pattern) => pattern.beats_to_earn()
  }
}

// The trip that a lesson or a demo asks of the marble that goes in on a beat. The first beat is 1.
fn Session.cue_on(self, beat: Int) -> Trip? {
  match @mode {
    :game => none
    :lesson(pattern) | :demo(pattern) => pattern.trip_on(beat - 1)
  }
}

// The exit that the highest marble should take.
pub fn Session.cue(self) -> Trip? {
  if @slip is not none { return none }
  @cue_on((try @machine.riders.first()).entered)
}

// The hopper leaves a pattern's own gaps empty.
pub fn Session.may_feed_next(self) -> Bool { @cue_on(@machine.beat() + 1) != 0 }

pub fn Session.press(edit self) -> List<Event> {
  if not @takes_presses() { return [] }

  cue = @cue()
  tipped = @machine.tip() else return []
  if cue is some(wanted) and tipped.exit != wanted {
    @slip = Slip { wanted, was_early: tipped.exit < wanted, tick: @machine.tick }
    return [:tipped(tipped), :slipped]
  }

  [:tipped(tipped)]
}

pub fn Session.advance(edit self) -> List<Event> {
  // In a game, a marble is added only when the last lamp of a run is lit.
  claim if old @mode is :game and @machine.marble_count() > (old self).machine.marble_count() {
    old @lamps + 1 >= (old self).lamp_count() and @lamps == 0
  }

  var events = List<Event>()
  if @machine.advance(@may_feed_next()) is some(intake) { events = @on_beat(intake) }
  match @mode {
    :game => {}
    :lesson(pattern) => events.append(@watch_pupil(copy pattern))
    :demo(_) => events.append(@follow_cues())
  }

  events
}

fn Session.on_beat(edit self, intake: Intake) -> List<Event> {
  var events: List<Event> = [:beat(intake)]
  for pattern in @diary.record(@machine.beat(), intake, @machine.in_play()) {
    if @patterns.last() == pattern { continue }
    @patterns.retain(other => other != pattern)
    @patterns.push(pattern)
    if @mode is not :demo(_) { events.push(:credited(pattern)) }
  }

  if @mode is not :game {
    @lamps = if @slip is none { min(@diary.settled_count(), @lamp_count()) } else { 0 }
  } else if not @has_won {
    // The clash that loses a game has no run to extend, and still has to put the lamps out.
    if intake is :clash(_) {
      @clashes += 1
      @lamps = 0
    }

    @most_in_play = max(@most_in_play, @machine.in_play())
    if not @has_lost() and @extend_run(intake) { events.push(:earned_marble) }
  }

  events
}

// Returns true if this beat earns a marble. A run can't begin until the hopper is empty.
fn Session.extend_run(edit self, intake: Intake) -> Bool {
  if not @machine.hopper.is_empty() { return false }
  @lamps = lamps_after(@lamps, intake)
  if @lamps < @lamp_count() { return false }

  if @machine.marble_count() == most_marbles {
    @has_won = true
    return false
  }

  @lamps = 0
  @machine.load()
  true
}

// Notices a marble that has missed its exit, and starts the lesson again a little after a slip.
fn Session.watch_pupil(edit self, pattern: Pattern) -> List<Event> {
  if @slip is some(slip) {
    if @machine.tick >= slip.tick + restart_ticks {
      self = Session { ..Session.lesson(pattern), patterns: @patterns }
    }

    return []
  }

  wanted = @missed_cue() else return []
  @slip = Slip { wanted, was_early: false, tick: @machine.tick }
  [:slipped]
}

fn Session.missed_cue(self) -> Trip? {
  if @machine.rollers.first_where(roller => roller.has_spilled) is some(spilled) {
    return @cue_on(spilled.entered)
  }

  cue = try @cue()
  if (try @machine.aim()).exit > cue { cue } else { none }
}

// Tips each marble just as it comes level with its exit.
fn Session.follow_cues(edit self) -> List<Event> {
  var events = List<Event>()
  while @machine.tick % ticks_per_exit == 0 and @machine.aim() is some(aim) and aim.exit == @cue() {
    events.push(:tipped(@machine.tip() else break))
  }

  events
}
