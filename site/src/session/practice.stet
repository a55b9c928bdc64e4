// Lessons and demos, which follow the cues of one pattern.
part of session

// A lesson runs on for this long after a slip, so that the player can see what went wrong.
const restart_ticks = 2 * ticks_per_beat

// The trip that a lesson or a demo asks of the marble that goes in on a beat. The first beat is 1.
fn Session.cue_on(self, beat: Int) -> Trip? {
  match @mode {
    :game => none
    :lesson(pattern) | :demo(pattern) => pattern.trip_on(beat - 1)
  }
}

// The exit that the highest marble should take.
pub fn Session.cue(self) -> Trip? {
  if @slip is not none { return none }
  @cue_on((try @machine.riders.first()).entered)
}

// The hopper leaves a pattern's own gaps empty.
pub fn Session.may_feed_next(self) -> Bool {
  claim if @mode is :game { result }

  @cue_on(@machine.beat() + 1) != 0
}

// A tick of a lesson or a demo. On each beat, its lamps show how many trips are safely over.
fn Session.advance_practice(edit self) -> List<Event> {
  proved require @mode is not :game

  var events = @turn()
  if not events.is_empty() {
    @lamps = if @slip is none { min(@diary.settled_count(), @lamp_count()) } else { 0 }
  }

  events.append(if @mode is :lesson(pattern) { @watch_pupil(copy pattern) } else { @follow_cues() })
  events
}

// Notices a marble that has missed its exit, and starts the lesson again a little after a slip.
fn Session.watch_pupil(edit self, pattern: Pattern) -> List<Event> {
  if @slip is some(slip) {
    if @machine.tick >= slip.tick + restart_ticks {
      self = Session { ..Session.lesson(pattern), patterns: @patterns }
    }

    return []
  }

  wanted = @missed_cue() else return []
  @slip = Slip { wanted, was_early: false, tick: @machine.tick }
  [:slipped]
}

fn Session.missed_cue(self) -> Trip? {
  if @machine.rollers.first_where(roller => roller.has_spilled) is some(spilled) {
    return @cue_on(spilled.entered)
  }

  cue = try @cue()
  if (try @machine.aim()).exit > cue { cue } else { none }
}

// Tips each marble just as it comes level with its exit.
fn Session.follow_cues(edit self) -> List<Event> {
  claim identical(self, Session { ..old self, machine: @machine })
  claim @machine.history == (old @machine).history
  claim every event in result { event is :tipped(_) }

  var events = List<Event>()
  while @machine.tick % ticks_per_exit == 0 and @machine.aim() is some(aim) and aim.exit == @cue() {
    events.push(:tipped(@machine.tip() else panic("the aimed marble has gone")))
  }

  events
}
