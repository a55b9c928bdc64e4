// Which patterns a session lists and credits.
part of session

// Tells the diary of the beat that the machine has just had, and lists the patterns that it
// completes. Returns the news of both.
fn note_beat(
  edit diary: Diary,
  edit listed: List<Pattern>,
  machine: Machine,
  intake: Intake,
  mode: Mode,
) -> List<Event> {
  proved require machine.beat() == diary.history.size + 1 and can_follow(diary.history, intake)

  found = diary.record(machine.beat(), intake, machine.in_play())
  credits = list_patterns(edit listed, found, mode)
  proof still_misses_none(found, listed, diary.history)
  [Event.beat(intake)] + credits
}

// A pattern that goes on is announced only once.
fn list_patterns(edit listed: List<Pattern>, found: [Pattern], mode: Mode) -> List<Event> {
  claim every pattern in old listed + found { listed.has(pattern) }
  claim every pattern in listed {
    (old listed).has(pattern)
      or (found.has(pattern) and (mode is :demo(_) or result.has(:credited(pattern))))
  }

  claim every event in result {
    event is :credited(pattern) and found.has(pattern) and mode is not :demo(_)
  }

  var events = List<Event>()
  for pattern in found {
    if listed.last() == pattern { continue }
    listed.retain(other => other != pattern)
    listed.push(pattern)
    if mode is not :demo(_) { events.push(:credited(pattern)) }
  }

  events
}

spec fn keeps_credit_rules(before: Session, after: Session, events: [Event]) -> Bool {
  history = history_after(before.machine, events.first())

  // A pattern is credited only when the marbles have really juggled it, and never in a demo.
  credits_truly = every event in events {
    if event is :credited(pattern) {
      has_just_juggled(history, pattern) and after.mode is not :demo(_)
    }
  }

  // Every pattern that they juggle is listed as soon as they're back, and stays listed.
  lists_all = every end in 1..=history.size {
    if is_beat(events) and has_just_settled(history, end) {
      misses_none(after.patterns, history, end)
    }
  }

  keeps_all = every pattern in before.patterns { after.patterns.has(pattern) }

  // Nothing else is listed, and the player is credited with whatever is new.
  lists_no_other = every pattern in after.patterns {
    before.patterns.has(pattern)
      or (has_just_juggled(history, pattern)
        and (after.mode is :demo(_) or events.has(:credited(pattern))))
  }

  credits_truly and lists_all and keeps_all and lists_no_other
}
