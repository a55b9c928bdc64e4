// What a tick may do to the machine, and what it has to report.
part of session

spec fn keeps_time(before: Session, after: Session, events: [Event]) -> Bool {
  is_game = after.mode is :game

  // A game never forgets that the player has tipped a marble, and a spill doesn't count as one.
  remembers_tips = if is_game { after.has_tipped == before.has_tipped }

  // The beat that's reported is the machine's own, unless a lesson has just started again.
  reports_truly = after.machine.history == history_after(before.machine, events.first())
    or (after.mode is :lesson(_) and after.machine.tick == 0)

  // A game's screw turns by one tick, and it has news only when that starts a beat.
  turns_once = if is_game {
    after.machine.tick == before.machine.tick + 1
      and events.is_empty() == (after.machine.tick % ticks_per_beat != 0)
  }

  // Only a demo tips a marble for the player.
  tips_nothing = every roller in after.machine.rollers {
    after.mode is :demo(_) or roller.has_spilled or before.machine.rollers.has(roller)
  }

  // A game never lets a beat go empty while a marble is waiting.
  feeds_at_once = if is_game and events.first() is some(:beat(:empty)) {
    before.machine.hopper.is_empty()
  }

  after.mode == before.mode
    and remembers_tips
    and reports_truly
    and turns_once
    and tips_nothing
    and feeds_at_once
}

// The machine's history after a tick that began with this event.
spec fn history_after(machine: Machine, event: Event?) -> [Beat] {
  some(:beat(intake)) = event else return machine.history
  added = match intake {
    :fed => 1
    :clash(marbles) => 1 - marbles.size
    :empty | :caught(_) => 0
  }

  machine.history + [Beat { intake, in_play: machine.in_play() + added }]
}
