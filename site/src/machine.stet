// The machine: a screw that lifts marbles, the ramps that bring them back, and the intake where
// they meet. It counts time in whole ticks, and knows nothing about scores or patterns.
import ./history { Beat, away_after, can_follow, is_away }

pub const ticks_per_beat = 480

// The screw lifts a marble past two exits in every beat. With only one, no marble could take a much
// shorter trip than the one ahead of it, and most juggling patterns would be out of reach.
pub const exits_per_beat = 2
pub const ticks_per_exit = ticks_per_beat / exits_per_beat

pub const lowest_exit = 2
pub const top_exit = 9

// An exit is numbered by its whole trip. A marble that leaves by exit 5 is back at the intake five
// beats after it went in, so the exits are the numbers that jugglers give to their throws.
pub type Exit = Int where lowest_exit <= it <= top_exit

// The part of an exit's trip that is spent on its ramp. The rest is the ride up.
pub fn ramp_beats(exit: Exit) -> Int { (exit + 1) / 2 }

// A marble on the screw, with the beat on which the intake accepted it.
pub data Rider { color: Int, key entered: Int }

// A marble on a ramp. One that nobody tipped has spilled out of the top exit by itself.
pub data Roller { color: Int, key entered: Int, exit: Exit, tipped_at: Int, has_spilled: Bool }

pub fn Roller.due(self) -> Int { @entered + @exit }

// What happened at the intake on a beat. In a clash the first marble gets in, and the rest are
// lost.
pub type Intake = empty | fed | caught(Roller) | clash(List<Roller>)

pub type Machine {
  pub readonly tick: Int = 0,
  // These are the colors of the marbles that wait for an empty beat, with the next one first.
  pub readonly hopper: List<Int> = [],
  pub readonly riders: List<Rider> = [],
  pub readonly rollers: List<Roller> = [],
  pub readonly history: ProofOnly<List<Beat>> = proof_only([]),
}
  claim @tick >= 0
  // The intake accepts at most one marble on each beat, and the riders are listed from the top
  // down.
  claim every later in 0..@riders.size {
    every earlier in 0..later { @riders[earlier].entered < @riders[later].entered }
  }
  claim every rider in @riders {
    rider.entered * ticks_per_beat <= @tick and exit_beside(rider, @tick) <= top_exit
  }
  // No marble is ever late.
  claim every roller in @rollers {
    roller.entered * ticks_per_beat <= @tick < roller.due() * ticks_per_beat
  }
  // Marbles leave the screw in the order in which they came.
  claim every roller in @rollers {
    every rider in @riders { roller.entered < rider.entered }
  }
  claim every later in 0..@rollers.size {
    every earlier in 0..later { @rollers[earlier].entered < @rollers[later].entered }
  }
  // The history has every beat so far, and its marbles that are away are just those in the machine.
  claim @history.size == @tick / ticks_per_beat
  claim every rider in @riders { is_away(@history, rider.entered) }
  claim every roller in @rollers { is_away(@history, roller.entered) }
  claim every beat: Int {
    if is_away(@history, beat) {
      (any rider in @riders { rider.entered == beat })
        or (any roller in @rollers { roller.entered == beat })
    }
  }

pub fn Machine.new() -> Machine { Machine {} }

// The number of the exit that is nearest to a rider. It's 1 while the rider is still at the intake.
fn exit_beside(rider: Rider, tick: Int) -> Int {
  1 + (tick - rider.entered * ticks_per_beat + ticks_per_exit / 2) / ticks_per_exit
}

pub fn Machine.beat(self) -> Int { @tick / ticks_per_beat }

pub fn Machine.in_play(self) -> Int { @riders.size + @rollers.size }

pub fn Machine.marble_count(self) -> Int { @in_play() + @hopper.size }

pub fn Machine.colors(self) -> List<Int> {
  @hopper + @riders.map(rider => rider.color) + @rollers.map(roller => roller.color)
}

pub fn Machine.is_booked(self, beat: Int) -> Bool { @rollers.any(roller => roller.due() == beat) }

// Whether an exit would bring the highest marble back on a beat that is already taken.
pub fn Machine.would_clash(self, exit: Exit) -> Bool {
  @riders.first() is some(highest) and @is_booked(highest.entered + exit)
}

// Whether it's too late to tip the highest marble at an exit.
pub fn Machine.has_passed(self, exit: Exit) -> Bool { @aim() is some(aim) and aim.exit > exit }

// The lowest exit, from this one up, that the highest marble can still take without a clash.
pub fn Machine.first_open_exit(self, from: Exit) -> Exit {
  claim result >= from and not @has_passed(result) and not @would_clash(result)
  claim every lower in from..result { @has_passed(lower) or @would_clash(lower) }

  for exit in from..top_exit {
    if not @has_passed(exit) and not @would_clash(exit) { return exit }
  }

  top_exit
}

// Whether two marbles are on their way to the same beat.
pub fn Machine.is_clash_coming(self) -> Bool {
  claim result == any later in 0..@rollers.size {
    any earlier in 0..later { @rollers[earlier].due() == @rollers[later].due() }
  }

  @rollers.any(roller => @rollers.count(other => other.due() == roller.due()) > 1)
}

// Puts one more marble in the hopper, in a color that no other has.
pub fn Machine.load(edit self) {
  claim @hopper.size == (old @hopper).size + 1
  claim identical(self, Machine { ..old self, hopper: @hopper })

  taken = @colors()
  var color = 0
  while taken.has(color) { color += 1 }
  @hopper.push(color)
}

// The trip that a press would start now. It's none if no marble is beside an exit.
pub fn Machine.aim(self) -> Roller? {
  spec climbed = if @riders.is_empty() { 0 } else { @tick - @riders[0].entered * ticks_per_beat }
  claim (result is none) == (climbed < ticks_per_exit / 2)

  // The marble is within half a step of being level with the exit.
  claim if result is some(aim) {
    (climbed - (aim.exit - 1) * ticks_per_exit).abs() <= ticks_per_exit / 2
  }

  claim if result is some(aim) { aim.color == @riders[0].color and not aim.has_spilled }

  highest = try @riders.first()
  exit = try Exit.of(exit_beside(highest, @tick))
  Roller {
    color: highest.color,
    entered: highest.entered,
    exit,
    tipped_at: @tick,
    has_spilled: false,
  }
}

// Tips out the highest marble at its current exit.
pub fn Machine.tip(edit self) -> Roller? {
  claim result == (old self).aim()
  claim @tick == old @tick and @hopper == old @hopper and @history == old @history
  claim match result {
    some(tipped) => {
      tipped.entered == (old @riders)[0].entered
        and (every rider in old @riders { tipped.entered <= rider.entered })
        and @riders == (old @riders)[1..]
        and @rollers == old @rollers + [tipped]
    }
    none => identical(self, old self)
  }

  // A press never sets up a clash without a warning.
  claim if result is some(tipped) and not (old self).would_clash(tipped.exit) {
    (old self).is_clash_coming() or not @is_clash_coming()
  }

  // Nor is a warning ever false.
  claim if result is some(tipped) and (old self).would_clash(tipped.exit) { @is_clash_coming() }

  tipped = try @aim()
  _ = @riders.remove(0)
  @rollers.push(tipped)
  tipped
}

// Turns the screw by one tick. If that starts a beat, the result is what happened at the intake.
// The hopper uses a beat only if no marble needs it, and `may_feed` is true.
pub fn Machine.advance(edit self, may_feed: Bool) -> Intake? {
  spec arriving = (old @rollers).filter(roller => roller.due() * ticks_per_beat == old @tick + 1)
  claim @tick == old @tick + 1
  claim (result is not none) == (@tick % ticks_per_beat == 0)

  // Marbles clash when they reach the intake together, and at no other time.
  claim match result {
    some(:clash(marbles)) => arriving.size >= 2 and marbles == arriving
    some(:caught(marble)) => arriving == [marble]
    else => arriving.is_empty()
  }

  // No marble is lost except in a clash, and none appears from nowhere.
  claim @marble_count() == (old self).marble_count() - max(arriving.size - 1, 0)

  // The marble that gets in is the one that came back, or the first of those that clashed.
  claim if arriving.first() is some(first) {
    @riders.last() == Rider { color: first.color, entered: @beat() }
  }

  // A marble stays on its ramp, with its trip unchanged, until the very beat on which it's due.
  claim every roller in old @rollers {
    @rollers.has(roller) == (roller.due() * ticks_per_beat != @tick)
  }

  // The machine never causes a clash by itself, whether by feeding a marble or by spilling one.
  claim (old self).is_clash_coming() or (arriving.size <= 1 and not @is_clash_coming())

  // Only a press starts a trip that counts. Any other marble that's new on a ramp has spilled down
  // ramp 9, and only after the last moment at which it could have been tipped there.
  claim every roller in @rollers {
    (old @rollers).has(roller)
      or (roller.has_spilled
        and roller.exit == 9
        and @tick - roller.entered * ticks_per_beat >= 8 * ticks_per_exit + ticks_per_exit / 2)
  }

  // A marble that's waiting takes the first beat that it may.
  claim if result is some(:fed | :empty) {
    (result is some(:fed)) == (may_feed and not (old @hopper).is_empty())
  }

  // The history gets each beat just as it's reported.
  claim match result {
    some(intake) => {
      @history == old @history + [Beat { intake, in_play: @in_play() }]
        and can_follow(old @history, intake)
    }
    none => @history == old @history
  }

  @tick += 1
  if @tick % ticks_per_beat != 0 {
    if @riders.first() is some(highest) and exit_beside(highest, @tick) > top_exit {
      @rollers.push(spilled(@riders.remove(0), @tick))
    }

    return none
  }

  beat = @tick / ticks_per_beat
  arrivals = @rollers.filter(roller => roller.due() == beat)
  prove every roller in @rollers { 1 <= roller.entered <= beat }
  prove arrivals == arriving
  prove if arrivals.size > 1 {
    @rollers.count(other => other.due() == arrivals[0].due()) > 1 and (old self).is_clash_coming()
  }

  @rollers.retain(roller => roller.due() != beat)
  intake: Intake = if arrivals.first() is some(first) {
    @riders.push(Rider { color: first.color, entered: beat })
    if arrivals.size == 1 { :caught(first) } else { :clash(arrivals) }
  } else if may_feed and not @hopper.is_empty() {
    @riders.push(Rider { color: @hopper.remove(0), entered: beat })
    :fed
  } else {
    :empty
  }

  spec latest = Beat { intake, in_play: @riders.size + @rollers.size }
  proof away_after(@history, latest)
  @history = proof_only(@history + [latest])
  intake
}

// A player who waits always gets a safe choice.
pub proof fn top_exit_is_safe(machine: Machine) { claim not machine.would_clash(top_exit) }

fn spilled(rider: Rider, tick: Int) -> Roller {
  Roller {
    color: rider.color,
    entered: rider.entered,
    exit: top_exit,
    tipped_at: tick,
    has_spilled: true,
  }
}
