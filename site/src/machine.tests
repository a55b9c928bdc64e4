fn loaded(marbles: Int) -> Machine {
  var machine = Machine()
  for _ in 0..marbles { machine.load() }
  machine
}

// Turns the screw to a time in beats, and returns what happened on each beat along the way.
fn turn_to(edit machine: Machine, beats: F64) -> List<Intake> {
  var intakes = List<Intake>()
  while F64(machine.tick) < beats * F64(ticks_per_beat) {
    if machine.advance(true) is some(intake) { intakes.push(intake) }
  }

  intakes
}

fn tip_at(edit machine: Machine, beats: F64) -> Roller {
  _ = turn_to(edit machine, beats)
  machine.tip() else panic("no marble is beside an exit")
}

test "a press tips the marble at whichever exit is nearest" {
  for (beats, exit) in [(1.25, 2), (1.74, 2), (1.75, 3), (2.0, 3), (2.5, 4), (5.0, 9), (5.24, 9)] {
    var machine = loaded(1)
    expect tip_at(edit machine, beats).exit == exit
  }
}

test "a press does nothing while the screw is empty, or its marble is still at the intake" {
  var machine = loaded(1)
  expect machine.tip() is none
  _ = turn_to(edit machine, 1.24)
  expect machine.tip() is none and machine.riders.size == 1
}

test "a trip takes as many beats as its exit's number" (exit: Exit) {
  var machine = loaded(1)
  tipped = tip_at(edit machine, 1.0 + F64(exit - 1) / 2.0)
  expect turn_to(edit machine, F64(1 + exit)).last() == Intake.caught(tipped)
}

test "two quick presses tip the two highest marbles, two exits apart" {
  var machine = loaded(3)
  expect tip_at(edit machine, 3.0).exit == 5
  expect tip_at(edit machine, 3.0).exit == 3
  expect machine.riders.map(rider => rider.entered) == [3]
  expect not machine.is_clash_coming()
}

test "a 4 and then a 3 clash on reaching the intake, and no sooner" {
  var machine = loaded(2)
  first = tip_at(edit machine, 2.5)
  second = tip_at(edit machine, 3.0)
  expect machine.is_clash_coming()
  expect turn_to(edit machine, 4.99) == [:empty] and machine.in_play() == 2
  expect turn_to(edit machine, 5.0) == [:clash([first, second])]
  expect machine.riders == [Rider { color: first.color, entered: 5 }] and machine.in_play() == 1
}

test "the hopper waits for a beat that no marble needs" {
  var machine = loaded(3)
  tipped = tip_at(edit machine, 1.5)
  expect turn_to(edit machine, 5.0) == [:fed, :caught(tipped), :fed, :empty]
}

test "a machine that is left alone spills its marbles from the top, and never clashes" {
  var machine = loaded(9)
  expect not turn_to(edit machine, 30.0).any(intake => intake is :clash(_))
  expect machine.in_play() == 9
  expect machine.rollers.all(roller => roller.has_spilled and roller.exit == 9)
}

test "a new marble takes the color of one that was lost" {
  var machine = loaded(3)
  _ = tip_at(edit machine, 2.5)
  _ = tip_at(edit machine, 3.0)
  _ = turn_to(edit machine, 5.0)
  machine.load()
  expect machine.hopper == [1]
}
