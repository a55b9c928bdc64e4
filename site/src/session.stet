// One spell at the machine, from the first marble on. The page turns it a tick at a time, and
// passes on the player's presses.
import ./diary { Diary }
import ./machine { Intake, Machine, Roller }
import ./pattern { Pattern }
import ./run { lamps_after, lamps_needed }

pub const first_marbles = 3
pub const fewest_marbles = 2

// No trip is longer than nine beats, so a tenth marble would have to clash.
pub const most_marbles = 9

// The things that a page might want to announce, or play a sound for.
pub type Event = tipped(Roller) | beat(Intake) | earned_marble | credited(Pattern)

pub type Session {
  pub readonly machine: Machine,
  pub readonly diary: Diary = Diary(),
  pub readonly lamps: Int = 0,
  pub readonly clashes: Int = 0,
  pub readonly most_in_play: Int = 0,
  pub readonly has_won: Bool = false,
  // These are the patterns that have been credited, with the latest last.
  pub readonly credited: List<Pattern> = [],
}
  claim @lamps >= 0
  claim @machine.marble_count() <= most_marbles

pub fn Session.game() -> Session {
  var machine = Machine()
  for _ in 0..first_marbles { machine.load() }
  Session { machine }
}

pub fn Session.has_lost(self) -> Bool { @machine.marble_count() < fewest_marbles }

pub fn Session.is_over(self) -> Bool { @has_won or @has_lost() }

pub fn Session.lamp_count(self) -> Int { lamps_needed(@machine.marble_count()) }

pub fn Session.press(edit self) -> List<Event> {
  tipped = @machine.tip() else return []
  [:tipped(tipped)]
}

pub fn Session.advance(edit self) -> List<Event> {
  // A marble is added only when the last lamp of a run is lit.
  claim if @machine.marble_count() > (old self).machine.marble_count() {
    old @lamps + 1 >= (old self).lamp_count() and @lamps == 0
  }

  intake = @machine.advance(true) else return []
  var events: List<Event> = [:beat(intake)]
  if intake is :clash(_) { @clashes += 1 }
  @most_in_play = max(@most_in_play, @machine.in_play())

  for pattern in @diary.record(@machine.beat(), intake, @machine.in_play()) {
    if @credited.last() == pattern { continue }
    @credited.retain(other => other != pattern)
    @credited.push(pattern)
    events.push(:credited(pattern))
  }

  if @extend_run(intake) { events.push(:earned_marble) }
  events
}

// Returns true if this beat earns a marble. A run can't begin until the hopper is empty.
fn Session.extend_run(edit self, intake: Intake) -> Bool {
  if not @machine.hopper.is_empty() { return false }
  @lamps = lamps_after(@lamps, intake)
  if @lamps < @lamp_count() { return false }

  if @machine.marble_count() == most_marbles {
    @has_won = true
    return false
  }

  @lamps = 0
  @machine.load()
  true
}
