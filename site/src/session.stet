// One spell at the machine, from the first marble on. The page turns it a tick at a time, and
// passes on the player's presses.
import ./diary { Diary, misses_none, still_misses_none }
import ./history { Beat, can_follow, has_just_juggled, has_just_settled }
import ./machine { Intake, Machine, Roller, ticks_per_beat, ticks_per_exit }
import ./pattern { Pattern, Trip }
import ./requests { first_requests }
import ./run { lamps_after, lamps_needed }
import ./scorecard { Scorecard }

pub const first_marbles = 3
pub const fewest_marbles = 2

// No trip is longer than nine beats, so a tenth marble would have to clash.
pub const most_marbles = 9

// A lesson runs on for this long after a slip, so that the player can see what went wrong.
const restart_ticks = 2 * ticks_per_beat

// In a lesson the player follows cues for one pattern, and in a demo the machine follows them
// itself.
pub type Mode = game | lesson(Pattern) | demo(Pattern)

// A lesson's marble was tipped too early, or was carried past its exit.
pub data Slip { wanted: Trip, was_early: Bool, tick: Int }

// The things that a page might want to announce, or play a sound for.
pub type Event =
  | tipped(Roller)
  | beat(Intake)
  | earned_marble
  | credited(Pattern)
  | met_request(Pattern)
  | slipped

pub type Session {
  pub readonly mode: Mode,
  pub readonly machine: Machine,
  pub readonly diary: Diary = Diary(),
  pub readonly lamps: Int = 0,
  pub readonly clashes: Int = 0,
  pub readonly most_in_play: Int = 0,
  pub readonly has_won: Bool = false,
  pub readonly has_tipped: Bool = false,
  pub readonly slip: Slip? = none,
  // These are the patterns that have been recognized, with the latest last.
  pub readonly patterns: List<Pattern> = [],
  pub readonly scorecard: Scorecard = Scorecard(),
}
  claim @lamps >= 0
  claim @machine.marble_count() <= most_marbles
  // The diary is told of every beat, just as it happened.
  claim @diary.history == @machine.history
  // No run begins while a marble is waiting to go in.
  claim if @mode is :game and not @machine.hopper.is_empty() { @lamps == 0 }
  // A game's row of lamps is full only if it's been won, and is never more than full.
  claim if @has_won { @mode is :game and @lamps == 22 }
  claim if @mode is :game and not @has_won { @lamps < 2 * @machine.marble_count() + 4 }
  // Lessons and demos never score.
  claim @mode is :game or @scorecard.credited.is_empty()

pub fn Session.game(take requests: List<Pattern> = first_requests) -> Session {
  claim result.mode is :game and result.machine.marble_count() == 3
  claim result.lamps == 0 and not result.has_won and result.patterns.is_empty()
  claim not result.has_tipped
  claim result.scorecard.requests == requests and result.scorecard.credited.is_empty()

  Session { mode: :game, machine: loaded(first_marbles), scorecard: Scorecard(requests) }
}

pub fn Session.lesson(pattern: Pattern) -> Session {
  Session { mode: :lesson(pattern), machine: loaded(pattern.marbles()) }
}

// A demo is already under way when it's first seen, so the juggler has its pattern.
pub fn Session.demo(pattern: Pattern) -> Session {
  var demo = Session { mode: :demo(pattern), machine: loaded(pattern.marbles()) }
  beats = pattern.beats_to_earn() + pattern.highest()
  for _ in 0..beats * ticks_per_beat {
    invariant demo.diary.history == demo.machine.history

    _ = demo.advance()
  }

  demo
}

fn loaded(marbles: Int) -> Machine {
  require 0 <= marbles <= most_marbles
  claim result.marble_count() == marbles

  var machine = Machine()
  for _ in 0..marbles { machine.load() }
  machine
}

pub fn Session.has_lost(self) -> Bool {
  @mode is :game and @machine.marble_count() < fewest_marbles
}

pub fn Session.is_over(self) -> Bool {
  claim result == (@has_won or (@mode is :game and @machine.marble_count() <= 1))

  @has_won or @has_lost()
}

// Whether the player would lose anything if this were thrown away.
pub fn Session.is_game_in_progress(self) -> Bool {
  @mode is :game and @has_tipped and not @is_over()
}

pub fn Session.takes_presses(self) -> Bool { @mode is not :demo(_) and not @is_over() }

// A game's lamps count toward a marble, and a lesson's toward its pattern. A won game keeps its row
// even if a clash was already on its way.
pub fn Session.lamp_count(self) -> Int {
  claim if @mode is :game { @lamps <= result and (@lamps == result) == @has_won }
  claim if @mode is :game and not @has_won { result == 2 * @machine.marble_count() + 4 }

  match @mode {
    :game => lamps_needed(if @has_won { most_marbles } else { @machine.marble_count() })
    :lesson(pattern) | :demo(pattern) => pattern.beats_to_earn()
  }
}

// The request for the number of marbles in play. While a game's first marbles are going in, it's
// the one for all of them.
pub fn Session.request(self) -> Pattern? {
  marbles = if @machine.beat() < first_marbles { first_marbles } else { @machine.in_play() }
  @scorecard.requests.first_where(request => request.marbles() == marbles)
}

// The trip that a lesson or a demo asks of the marble that goes in on a beat. The first beat is 1.
fn Session.cue_on(self, beat: Int) -> Trip? {
  match @mode {
    :game => none
    :lesson(pattern) | :demo(pattern) => pattern.trip_on(beat - 1)
  }
}

// The exit that the highest marble should take.
pub fn Session.cue(self) -> Trip? {
  if @slip is not none { return none }
  @cue_on((try @machine.riders.first()).entered)
}

// The hopper leaves a pattern's own gaps empty.
pub fn Session.may_feed_next(self) -> Bool {
  claim if @mode is :game { result }

  @cue_on(@machine.beat() + 1) != 0
}

pub fn Session.press(edit self) -> List<Event> {
  // A press tips the marble that the machine is aiming, unless this is a demo or the game is over.
  claim if old @mode is not :demo(_)
      and not (old self).is_over()
      and (old @machine).aim() is some(aim) {
    result.first() == Event.tipped(aim) and @machine.rollers == (old @machine).rollers + [aim]
  } else {
    result.is_empty() and identical(self, old self)
  }

  claim @has_tipped == (old @has_tipped or not result.is_empty())

  // It takes no time, and earns nothing by itself.
  claim @machine.tick == (old @machine).tick
  claim identical(self, Session {
    ..old self,
    machine: @machine,
    slip: @slip,
    has_tipped: @has_tipped,
  })

  claim @machine.marble_count() == (old @machine).marble_count()
  claim @machine.history == (old @machine).history
  claim every event in result { event is :tipped(_) | :slipped }

  if not @takes_presses() { return [] }

  cue = @cue()
  tipped = @machine.tip() else return []
  @has_tipped = true
  if cue is some(wanted) and tipped.exit != wanted {
    @slip = Slip { wanted, was_early: tipped.exit < wanted, tick: @machine.tick }
    return [:tipped(tipped), :slipped]
  }

  [:tipped(tipped)]
}

pub fn Session.advance(edit self) -> List<Event> {
  spec history = history_after(old @machine, result.first())
  spec is_beat = result.first() is some(:beat(_))
  spec marbles = (old @machine).marble_count()
  spec is_playing = old @mode is :game and not old @has_won and marbles >= 2
  spec is_counting = is_playing and (old @machine).hopper.is_empty()
  spec ends_run =
    is_counting and old @lamps + 1 == 2 * marbles + 4 and is_clean_catch(result.first())

  claim @mode == old @mode

  // A game never forgets that the player has tipped a marble, and a spill doesn't count as one.
  claim if @mode is :game { @has_tipped == old @has_tipped }

  // The beat that's reported is the machine's own, unless a lesson has just started again.
  claim @machine.history == history or (@mode is :lesson(_) and @machine.tick == 0)

  // A game's screw turns by one tick, and it has news only when that starts a beat.
  claim if @mode is :game {
    @machine.tick == (old @machine).tick + 1
      and result.is_empty() == (@machine.tick % ticks_per_beat != 0)
  }

  // Only a demo tips a marble for the player.
  claim every roller in @machine.rollers {
    @mode is :demo(_) or roller.has_spilled or (old @machine).rollers.has(roller)
  }

  // A game never lets a beat go empty while a marble is waiting.
  claim if @mode is :game and result.first() is some(:beat(:empty)) {
    (old @machine).hopper.is_empty()
  }

  // A clean run adds a marble and puts the lamps out, or with nine it wins the game. Nothing else
  // adds a marble or wins.
  claim if @mode is :game {
    (@machine.marble_count() > marbles) == (ends_run and marbles < 9)
      and @machine.marble_count() <= marbles + 1
      and result.has(:earned_marble) == (ends_run and marbles < 9)
      and (if ends_run and marbles < 9 { @lamps == 0 })
  }

  claim @has_won == (old @has_won or (ends_run and marbles == 9))

  // Until then, each beat of a run counts.
  claim if is_counting and not ends_run and result.first() is some(:beat(intake)) {
    @lamps == lamps_after(old @lamps, intake)
  }

  // The lamps don't change between beats, or once the game is over.
  claim if @mode is :game and not (is_beat and is_playing) { @lamps == old @lamps }

  // A pattern is credited only when the marbles have really juggled it, and never in a demo.
  claim every event in result {
    if event is :credited(pattern) { has_just_juggled(history, pattern) and @mode is not :demo(_) }
  }

  // Every pattern that they juggle is listed as soon as they're back, and stays listed.
  claim every end in 1..=history.size {
    if is_beat and has_just_settled(history, end) { misses_none(@patterns, history, end) }
  }

  claim every pattern in old @patterns { @patterns.has(pattern) }

  // Nothing else is listed, and the player is credited with whatever is new.
  claim every pattern in @patterns {
    (old @patterns).has(pattern)
      or (has_just_juggled(history, pattern)
        and (@mode is :demo(_) or result.has(:credited(pattern))))
  }

  // The scorecard gets just the patterns that are credited, up to the beat that ends the game.
  claim if @mode is :game {
    every pattern: Pattern {
      @scorecard.credited.has(pattern)
        == ((old @scorecard).credited.has(pattern)
          or (is_playing and result.has(:credited(pattern))))
    }
  }

  // A game's requests never change, and its score never falls, or changes once it's over.
  claim if @mode is :game {
    @scorecard.requests == (old @scorecard).requests
      and @scorecard.points() >= (old @scorecard).points()
      and (is_playing or identical(@scorecard, old @scorecard))
  }

  // A request is met just when its pattern is first credited in the game.
  claim every pattern: Pattern {
    result.has(:met_request(pattern)) == (is_playing and meets(old @scorecard, result, pattern))
  }

  match @mode {
    :game if @is_over() => @turn()
    :game => @advance_game()
    :lesson(_) | :demo(_) => @advance_practice()
  }
}

// A tick in which nothing is at stake, though patterns are still listed.
fn Session.turn(edit self) -> List<Event> {
  proved require @mode is not :game or @is_over()

  intake = @machine.advance(@may_feed_next()) else return []
  note_beat(edit @diary, edit @patterns, @machine, intake, @mode)
}

// A tick of a game that isn't over. So the beat that ends it is the last that counts.
fn Session.advance_game(edit self) -> List<Event> {
  proved require @mode is :game and not @is_over()

  intake = @machine.advance(@may_feed_next()) else return []
  var events = note_beat(edit @diary, edit @patterns, @machine, intake, @mode)
  if intake is :clash(_) { @clashes += 1 }
  @most_in_play = max(@most_in_play, @machine.in_play())

  run = run_after(@lamps, intake, @machine)
  (@lamps, @has_won) = (run.lamps, run.wins)
  if run.earns_marble {
    @machine.load()
    events.push(:earned_marble)
  }

  events.append(keep_score(edit @scorecard, events))
  events
}

// A tick of a lesson or a demo. On each beat, its lamps show how many trips are safely over.
fn Session.advance_practice(edit self) -> List<Event> {
  proved require @mode is not :game

  var events = @turn()
  if not events.is_empty() {
    @lamps = if @slip is none { min(@diary.settled_count(), @lamp_count()) } else { 0 }
  }

  events.append(if @mode is :lesson(pattern) { @watch_pupil(copy pattern) } else { @follow_cues() })
  events
}

// Where a run stands after a beat.
data Run { lamps: Int, earns_marble: Bool = false, wins: Bool = false }

// `machine` is as the beat has left it.
fn run_after(lit: Int, intake: Intake, machine: Machine) -> Run {
  // A run can't begin until the hopper is empty.
  if not machine.hopper.is_empty() { return Run { lamps: 0 } }

  (lamps, marbles) = (lamps_after(lit, intake), machine.marble_count())
  if lamps < lamps_needed(marbles) { return Run { lamps } }
  if marbles == most_marbles { return Run { lamps, wins: true } }
  Run { lamps: 0, earns_marble: true }
}

// Tells the diary of the beat that the machine has just had, and lists the patterns that it
// completes. Returns the news of both.
fn note_beat(
  edit diary: Diary,
  edit listed: List<Pattern>,
  machine: Machine,
  intake: Intake,
  mode: Mode,
) -> List<Event> {
  proved require machine.beat() == diary.history.size + 1 and can_follow(diary.history, intake)

  found = diary.record(machine.beat(), intake, machine.in_play())
  credits = list_patterns(edit listed, found, mode)
  proof still_misses_none(found, listed, diary.history)
  [Event.beat(intake)] + credits
}

// A pattern that goes on is announced only once.
fn list_patterns(edit listed: List<Pattern>, found: [Pattern], mode: Mode) -> List<Event> {
  claim every pattern in old listed + found { listed.has(pattern) }
  claim every pattern in listed {
    (old listed).has(pattern)
      or (found.has(pattern) and (mode is :demo(_) or result.has(:credited(pattern))))
  }

  claim every event in result {
    event is :credited(pattern) and found.has(pattern) and mode is not :demo(_)
  }

  var events = List<Event>()
  for pattern in found {
    if listed.last() == pattern { continue }
    listed.retain(other => other != pattern)
    listed.push(pattern)
    if mode is not :demo(_) { events.push(:credited(pattern)) }
  }

  events
}

// The machine's history after a tick that began with this event.
spec fn history_after(machine: Machine, event: Event?) -> [Beat] {
  some(:beat(intake)) = event else return machine.history
  added = match intake {
    :fed => 1
    :clash(marbles) => 1 - marbles.size
    :empty | :caught(_) => 0
  }

  machine.history + [Beat { intake, in_play: machine.in_play() + added }]
}

spec fn is_clean_catch(event: Event?) -> Bool {
  event is some(:beat(:caught(marble))) and not marble.has_spilled
}

// Whether these events credit a request for the first time.
spec fn meets(scorecard: Scorecard, events: [Event], pattern: Pattern) -> Bool {
  scorecard.requests.has(pattern)
    and not scorecard.credited.has(pattern)
    and events.has(:credited(pattern))
}

// Returns an event for each request that's met.
fn keep_score(edit scorecard: Scorecard, events: [Event]) -> List<Event> {
  claim scorecard.requests == (old scorecard).requests
  claim scorecard.points() >= (old scorecard).points()
  claim every pattern: Pattern {
    scorecard.credited.has(pattern)
      == ((old scorecard).credited.has(pattern) or events.has(:credited(pattern)))
  }

  claim every event in result { event is :met_request(_) }
  claim every pattern: Pattern {
    result.has(:met_request(pattern)) == meets(old scorecard, events, pattern)
  }

  var news = List<Event>()
  for event in events {
    if event is :credited(pattern) and scorecard.add(pattern) { news.push(:met_request(pattern)) }
  }

  news
}

// Notices a marble that has missed its exit, and starts the lesson again a little after a slip.
fn Session.watch_pupil(edit self, pattern: Pattern) -> List<Event> {
  if @slip is some(slip) {
    if @machine.tick >= slip.tick + restart_ticks {
      self = Session { ..Session.lesson(pattern), patterns: @patterns }
    }

    return []
  }

  wanted = @missed_cue() else return []
  @slip = Slip { wanted, was_early: false, tick: @machine.tick }
  [:slipped]
}

fn Session.missed_cue(self) -> Trip? {
  if @machine.rollers.first_where(roller => roller.has_spilled) is some(spilled) {
    return @cue_on(spilled.entered)
  }

  cue = try @cue()
  if (try @machine.aim()).exit > cue { cue } else { none }
}

// Tips each marble just as it comes level with its exit.
fn Session.follow_cues(edit self) -> List<Event> {
  claim identical(self, Session { ..old self, machine: @machine })
  claim @machine.history == (old @machine).history
  claim every event in result { event is :tipped(_) }

  var events = List<Event>()
  while @machine.tick % ticks_per_exit == 0 and @machine.aim() is some(aim) and aim.exit == @cue() {
    events.push(:tipped(@machine.tip() else panic("the aimed marble has gone")))
  }

  events
}
