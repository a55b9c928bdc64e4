// The way to a request is compared with a slow search, which is written from the rules in README.md
// and calls none of way.stet.
import random
import ./machine { ticks_per_beat, ticks_per_exit }
import ./requests { first_requests, lists }
import ./session { Event, Session }

// A beat whose marble is still to be tipped.
const due = -1

// A beat whose marble clashed or spilled.
const spoiled = -2

// A press, with the half beat on which it comes.
data Press { exit: Int, moment: Int }

// The trip from each beat of a game, where 0 is an empty beat.
fn trips_of(machine: Machine, noted: [Int]) -> List<Int> {
  var trips = noted.list()
  trips.grow_to(machine.beat() + 200, 0)
  for rider in machine.riders { trips[rider.entered] = due }
  for roller in machine.rollers { trips[roller.due()] = due }
  trips
}

// The most trips in a row that follow a round from some start, up to a beat.
fn streak(trips: [Int], end: Int, round: [Int]) -> Int {
  var longest = 0
  for start in 0..round.size {
    var size = 0
    while size < end and trips[end - 1 - size] == round[(start - size).floor_mod(round.size)] {
      size += 1
    }

    longest = max(longest, size)
  }

  longest
}

// The way that reads lowest, among those that make a long enough streak in this many presses.
fn search(edit trips: List<Int>, round: [Int], earliest: Int, presses: Int) -> List<Press>? {
  needed = max(2 * round.size, round[0])
  next = trips.find(due) else panic("no marble is due")
  if streak(trips, next, round) + presses < needed { return none }

  for exit in 2..=9 {
    press = Press { exit, moment: 2 * next + exit }
    if press.moment < earliest or trips[next + exit] != 0 { continue }
    (trips[next], trips[next + exit]) = (exit, due)
    rest: List<Press>? = if streak(trips, next + 1, round) >= needed {
      []
    } else if presses > 1 {
      search(edit trips, round, press.moment, presses - 1)
    } else {
      none
    }

    (trips[next], trips[next + exit]) = (due, 0)
    if rest is some(others) { return [press] + others }
  }

  none
}

// The step that the rules ask for, and how many presses the request still needs.
fn slow_step(machine: Machine, noted: [Int], request: Pattern) -> (Step, Int) {
  var trips = trips_of(machine, noted)
  round = request.trips.map(trip => Int(trip))
  next = trips.find(due) else panic("no marble is due")
  lowest = machine.aim()?.exit else 2

  for end in max(next - 9, 0)..=next {
    if streak(trips, end, round) < max(2 * round.size, round[0]) { continue }
    for exit in lowest..=9 {
      if trips[next + exit] == 0 { return (Step { exit, presses: 1 }, 0) }
    }
  }

  for presses in 1..20 {
    way = search(edit trips, round, 2 * next + lowest, presses) else continue
    at_once = way.count(press => press.moment == way[0].moment)
    return (Step { exit: Exit(way[0].exit), presses: at_once }, presses)
  }

  panic("there's no way")
}

fn note(edit trips: List<Int>, events: [Event]) {
  for event in events {
    match event {
      :tipped(marble) => trips[marble.entered] = marble.exit
      :beat(:caught(marble)) if marble.has_spilled => trips[marble.entered] = spoiled
      :beat(:clash(marbles)) => for marble in marbles { trips[marble.entered] = spoiled }
      else => {}
    }
  }
}

// Plays a game that mostly follows the way, with some marbles sent to an exit that's drawn, or left
// to spill. Returns each step that was compared, with the presses that were left.
fn compare(seed: Int, request: Pattern) -> List<(Step, Int)> {
  var rng = random.new(seed), game = Session.game([request]), noted = List.filled(200, 0)
  var steps = List<(Step, Int)>(), stray: Int? = none
  strays_in_ten = [1, 3, 8][rng.below(3)]
  while game.machine.beat() < 190 and steps.size < 150 and game.scorecard.met_count() == 0 {
    if game.is_over() { break }
    note(edit noted, game.advance())
    if game.machine.tick % (ticks_per_exit / 2) != 0 { continue }

    loop {
      machine = copy game.machine
      var wanted = machine.marble_count()
      if game.request() == request
          and machine.beat() >= 3
          and game.scorecard.met_count() == 0
          and not machine.is_clash_coming()
          and not machine.rollers.any(roller => roller.has_spilled) {
        step = next_step(machine, game.diary, request)
        (expected, presses_left) = slow_step(machine, noted, request)
        expect step == expected
        steps.push((step, presses_left))
        wanted = stray else step.exit
      }

      aim = machine.aim() else break
      if aim.exit < wanted or (machine.would_clash(aim.exit) and rng.below(20) > 0) { break }
      events = game.press()
      if events.is_empty() { break }
      note(edit noted, events)
      stray = if rng.below(10) < strays_in_ten { 2 + rng.below(8) } else { none }
      if rng.below(60) == 0 { stray = 10 }
    }

    if game.machine.rollers.any(roller => roller.has_spilled) { stray = none }
  }

  steps
}

test "the next step is the one that a slow search finds" (seed: Int) {
  set_time_limit(120s)
  all = lists.flatten()
  _ = compare(seed, all[seed.floor_mod(all.size)])
}

test "the steps that are compared include every request, long ways, and presses that come together" {
  set_time_limit(120s)
  var steps = List<(Step, Int)>()
  for request in lists.flatten() {
    compared = List.filled_by(8, seed => compare(seed, request)).flatten()
    expect compared.any(((_, presses_left)) => presses_left == 0)
    expect compared.any(((_, presses_left)) => presses_left > request.beats_to_earn())
    steps.append(compared)
  }

  for count in 1..=3 { expect steps.any(((step, _)) => step.presses == count) }
}

test "there's a way to every request, wherever the marbles are" {
  set_time_limit(120s)
  for request in lists.flatten() {
    // The others can be on any of the eight beats after the next marble's.
    for bits in 0..256 {
      taken = List.filled_by(8, at => at + 1).filter(beat => (bits >> (beat - 1)) % 2 == 1)
      if taken.size != request.marbles() - 1 { continue }
      for lowest in 2..=9 {
        outlook = Outlook { lowest, taken }
        expect outlook.is_open(fresh_spell(outlook, spells_of(request))[0])
      }
    }
  }
}
