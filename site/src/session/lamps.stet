// A clean run, which is shown as a row of lamps. Lighting them all earns a marble.
part of session

fn lamps_needed(marbles: Int) -> Int { 2 * marbles + 4 }

// A game's lamps count toward a marble, and a lesson's toward its pattern. A won game keeps its row
// even if a clash was already on its way.
pub fn Session.lamp_count(self) -> Int {
  claim if @mode is :game { @lamps <= result and (@lamps == result) == @has_won }
  claim if @mode is :game and not @has_won { result == 2 * @machine.marble_count() + 4 }

  match @mode {
    :game => lamps_needed(if @has_won { most_marbles } else { @machine.marble_count() })
    :lesson(pattern) | :demo(pattern) => pattern.beats_to_earn()
  }
}

// The lamps that are lit after a beat. An empty beat costs one, so with up to four marbles a player
// gets nowhere by sending them all to the top exit, which is always safe. With more, it's just
// slow.
fn lamps_after(lit: Int, intake: Intake) -> Int {
  require lit >= 0
  claim 0 <= result <= lit + 1
  claim (result > lit) == (intake is :caught(marble) and not marble.has_spilled)
  claim if intake is :clash(_) { result == 0 }
  claim if intake is :empty { result == max(lit - 1, 0) }

  // A marble that gets in by itself never costs a lamp, even if it spilled.
  claim if intake is :fed | :caught(_) { result >= lit }

  match intake {
    :caught(marble) => if marble.has_spilled { lit } else { lit + 1 }
    :fed => lit
    :empty => max(lit - 1, 0)
    :clash(_) => 0
  }
}

// Where a run stands after a beat.
data Run { lamps: Int, earns_marble: Bool = false, wins: Bool = false }

// `machine` is as the beat has left it.
fn run_after(lit: Int, intake: Intake, machine: Machine) -> Run {
  // A run can't begin until the hopper is empty.
  if not machine.hopper.is_empty() { return Run { lamps: 0 } }

  (lamps, marbles) = (lamps_after(lit, intake), machine.marble_count())
  if lamps < lamps_needed(marbles) { return Run { lamps } }
  if marbles == most_marbles { return Run { lamps, wins: true } }
  Run { lamps: 0, earns_marble: true }
}

spec fn keeps_lamp_rules(before: Session, after: Session, events: [Event]) -> Bool {
  marbles = before.machine.marble_count()
  is_counting = is_playing(before) and before.machine.hopper.is_empty()
  ends_run = is_counting and before.lamps + 1 == 2 * marbles + 4 and is_clean_catch(events.first())
  earns = ends_run and marbles < 9

  // A clean run adds a marble and puts the lamps out. Nothing else adds one.
  adds_marble = if after.mode is :game {
    (after.machine.marble_count() > marbles) == earns
      and after.machine.marble_count() <= marbles + 1
      and events.has(:earned_marble) == earns
      and (if earns { after.lamps == 0 })
  }

  // With nine it wins the game instead, and nothing else does.
  wins = after.has_won == (before.has_won or (ends_run and marbles == 9))

  // Until then, each beat of a run counts.
  counts = if is_counting and not ends_run and events.first() is some(:beat(intake)) {
    after.lamps == lamps_after(before.lamps, intake)
  }

  // The lamps don't change between beats, or once the game is over.
  holds = if after.mode is :game and not (is_beat(events) and is_playing(before)) {
    after.lamps == before.lamps
  }

  adds_marble and wins and counts and holds
}

spec fn is_clean_catch(event: Event?) -> Bool {
  event is some(:beat(:caught(marble))) and not marble.has_spilled
}
