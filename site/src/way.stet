// The quickest way to finish a request, from wherever the marbles are. A marble that's waiting in
// the hopper is left out of it.
import ./diary { Diary }
import ./machine { Exit, Machine, lowest_exit, top_exit }
import ./pattern { Pattern, Trip }
import ./spacing

// The next press on the way, and how many presses its moment needs, counting this one.
pub data Step { exit: Exit, presses: Int }

// The request has to be for the marbles in play, and no clash may be on its way.
pub fn next_step(machine: Machine, diary: Diary, request: Pattern) -> Step {
  claim not machine.has_passed(result.exit) and not machine.would_clash(result.exit)

  outlook = Outlook.of(machine)
  spells = spells_of(request)
  var made = diary.trips_made(machine)

  // When only the catches remain, every open exit is as good as another.
  if spells.any(spell => contains(made, spell)) {
    return Step { exit: Exit(outlook.open_exits()[0]), presses: 1 }
  }

  // An empty beat that's still to come breaks a spell too.
  if next_beat(machine) > machine.beat() + 1 { made.push(0) }
  way = rest_of_spell(outlook, spells, made) else fresh_spell(outlook, spells)
  Step { exit: Exit(way[0]), presses: outlook.presses_at_once(way) }
}

// Whether the latest trips make a whole round of a pattern, from any start.
pub fn has_made_round(machine: Machine, diary: Diary, pattern: Pattern) -> Bool {
  Pattern.of(diary.trips_made(machine).last_items(pattern.trips.size)) == pattern
}

// A spell is just enough of a request to be credited. There's one from each start, and those that
// read lowest come first.
fn spells_of(request: Pattern) -> List<List<Trip>> {
  spells = List.filled_by(request.trips.size, start => {
    List.filled_by(request.beats_to_earn(), beat => request.trip_on(start + beat))
  })

  spells.sorted()
}

fn contains(trips: [Trip], spell: [Trip]) -> Bool {
  for end in spell.size..=trips.size {
    if trips[..end].ends_with(spell) { return true }
  }

  false
}

// The fewest trips that finish a spell which has been begun. That always beats starting afresh.
fn rest_of_spell(outlook: Outlook, spells: [List<Trip>], made: [Trip]) -> List<Trip>? {
  claim if result is some(way) and way.size > 0 { outlook.is_open(way[0]) }

  for begun in reverse 1..spells[0].size {
    for spell in spells {
      if made.ends_with(spell[..begun]) and outlook.allows(spell[begun..]) { return spell[begun..] }
    }
  }

  none
}

// The fewest trips that lead up to a whole spell, and then the spell. Shorter ways are tried first,
// and lower exits before higher ones, so the first that's found wins any tie.
fn fresh_spell(start: Outlook, spells: [List<Trip>]) -> List<Trip> {
  claim if result.size > 0 { start.is_open(result[0]) }

  var ways = Deque.of([(start, List<Trip>())]), seen = Set.of([start])
  while ways.pop_front() is some((outlook, trips)) {
    invariant every way in ways {
      if way.1.is_empty() { way.0 == start } else { start.is_open(way.1[0]) }
    }

    if spells.first_where(spell => outlook.allows(spell)) is some(spell) { return trips + spell }
    for exit in outlook.open_exits() {
      next = outlook.after(exit)
      if seen.add(next) { ways.push_back((next, trips + [exit])) }
    }
  }

  panic("there's no way to the request")
}

// All that decides where the next marble can be tipped: the lowest exit that it hasn't passed, and
// how many beats after it each of the others goes in, with the soonest first.
data Outlook { lowest: Exit, taken: List<Int> }

fn Outlook.of(machine: Machine) -> Outlook {
  claim every exit: Exit {
    if result.is_open(exit) {
      not machine.has_passed(exit) and not machine.would_clash(exit)
    }
  }

  beats = machine.riders.map(rider => rider.entered) + machine.rollers.map(roller => roller.due())
  Outlook {
    lowest: machine.aim()?.exit else lowest_exit,
    taken: counted_from(next_beat(machine), beats),
  }
}

// The next marble is the highest on the screw, or else the first to come back.
fn next_beat(machine: Machine) -> Int {
  if machine.riders.first() is some(highest) { return highest.entered }
  machine.rollers.map(roller => roller.due()).min() else panic("no marble is in play")
}

fn counted_from(start: Int, beats: [Int]) -> List<Int> {
  beats.filter(beat => beat > start).map(beat => beat - start).sorted()
}

fn Outlook.is_open(self, exit: Trip) -> Bool { exit >= @lowest and not @taken.has(exit) }

fn Outlook.open_exits(self) -> List<Trip> {
  List.filled_by(top_exit + 1, exit => Trip(exit)).filter(exit => @is_open(exit))
}

// How many beats later the following marble goes in, if this one takes an exit.
fn Outlook.gap(self, exit: Trip) -> Int { min(@taken.first() else exit, exit) }

// Where the following marble is, at the moment when this one takes an exit.
fn Outlook.exit_behind(self, exit: Trip) -> Int { spacing.exit_behind(exit, @gap(exit)) }

fn Outlook.after(self, exit: Trip) -> Outlook {
  Outlook {
    lowest: max(@exit_behind(exit), lowest_exit),
    taken: counted_from(@gap(exit), @taken + [Int(exit)]),
  }
}

// Whether marbles can take these trips one after another, with no empty beat between them.
fn Outlook.allows(self, trips: [Trip]) -> Bool {
  claim if result and trips.size > 0 { @is_open(trips[0]) }

  exit = trips.first() else return true
  @is_open(exit) and (trips.size == 1 or (@gap(exit) == 1 and @after(exit).allows(trips[1..])))
}

// How many of these trips start at the same moment as the first.
fn Outlook.presses_at_once(self, trips: [Trip]) -> Int {
  if trips.size < 2 or trips[1] != @exit_behind(trips[0]) { return 1 }
  1 + @after(trips[0]).presses_at_once(trips[1..])
}
