// The one piece of advice that matters most at this moment.
import ./machine { Exit, Machine, top_exit }
import ./names { name_of }
import ./pattern { Pattern }
import ./session { Session, first_marbles, most_marbles }
import ./spacing { any_behind }
import ./way { has_made_round, next_step }

pub type Tone = plain | good | bad

// If the advice is to use a certain exit, that one gets a star. On the way to a request, the star
// also counts the presses that are due at that moment.
pub data Advice {
  text: Text,
  tone: Tone = :plain,
  exit: Exit? = none,
  request: Pattern? = none,
  presses: Int = 1,
}

// A clash is talked about for this many beats.
const beats_of_regret = 3

pub fn advise(session: Session, is_by_hand: Bool) -> Advice {
  spec machine = session.machine

  // In a game, the star is never on an exit that the highest marble has passed, or that would
  // clash.
  claim if session.mode is :game and result.exit is some(starred) {
    not machine.would_clash(starred) and (if machine.aim() is some(aim) { aim.exit <= starred })
  }

  // Unless it leads to a request, it's on the exit that fills every beat, or else on the lowest one
  // above that will do.
  claim if session.mode is :game and result.request is none and result.exit is some(starred) {
    starred >= machine.marble_count() and every lower in machine.marble_count()..starred {
      machine.would_clash(lower) or (machine.aim() is some(aim) and aim.exit > lower)
    }
  }

  // It leads only to the request that's shown, while that's unmet and no clash is on its way.
  claim if result.request is some(request) {
    session.request() == request
      and not session.scorecard.credited.has(request)
      and not machine.is_clash_coming()
  }

  // While a marble is waiting to go in, only a warning takes the star away.
  claim if session.mode is :game and machine.tick > 0 and not machine.hopper.is_empty() {
    result.exit is not none or result.tone == :bad
  }

  if is_by_hand and session.machine.tick == 0 {
    return plain("The screw is waiting for you. Each turn lifts the marbles by one exit.")
  }

  match session.mode {
    :game => advise_player(session)
    :lesson(pattern) => advise_pupil(session, pattern)
    :demo(_) => Advice {
      text: "A press tips the highest marble down a ramp. Keep them all going, and never let two "
        + "come back on the same beat.",
    }
  }
}

fn advise_player(session: Session) -> Advice {
  machine = session.machine
  marbles = machine.marble_count()
  if session.has_won {
    if marbles < most_marbles {
      return good("You had already won, so a clash doesn't count.")
    }

    return good("All nine marbles are in play, and there's no room for more.")
  }

  if session.has_lost() { return bad("One marble isn't juggling.") }
  if marbles_just_lost(session) is some(lost) {
    loss = if lost == 1 { "A marble is" } else { "{lost} marbles are" }
    return bad("Clash! {loss} lost. Let the crossed-out exits go by.")
  }

  if machine.is_clash_coming() { return bad("Two marbles are heading for the same beat!") }
  if machine.rollers.any(roller => roller.has_spilled) {
    return bad("Catches don't count if a marble spills over the top. Tip by exit {top_exit}.")
  }

  if marbles == first_marbles and session.patterns.is_empty() {
    text = "Tip each marble as it reaches exit 3. That's one press on every beat."
    return steer(machine, 3, plain(text))
  }

  // A waiting marble is put off only for a player who is already juggling the request.
  if session.request() is some(request)
      and not session.scorecard.credited.has(request)
      and (machine.hopper.is_empty() or has_made_round(machine, session.diary, request)) {
    step = next_step(machine, session.diary, request)
    text = "Follow the star for {name_of(request)}, {request.digits()}."
    return Advice { text, exit: step.exit, request, presses: step.presses }
  }

  if not machine.hopper.is_empty() {
    text = "A new marble is waiting for an empty beat. Move up to exit {marbles} to make one."
    return steer(machine, marbles, good(text))
  }

  if marbles == most_marbles { return plain("That's all nine! Light every lamp to finish.") }
  plain("Exit {marbles} fills every beat. Mix in higher and lower ones to find new patterns.")
}

// Stars the usual exit, unless the highest marble can't take it and has to be sent higher.
fn steer(machine: Machine, usual_exit: Exit, usual: Advice) -> Advice {
  exit = machine.first_open_exit(usual_exit)
  if exit == usual_exit { return Advice { ..usual, exit } }
  Advice { text: "Tip this marble at exit {exit}.", exit }
}

fn advise_pupil(session: Session, pattern: Pattern) -> Advice {
  if session.slip is some(slip) {
    timing = if slip.was_early { "early" } else { "late" }
    return bad("Too {timing}. That marble wanted exit {slip.wanted}. Here it comes again.")
  }

  exit = if session.cue() is some(cue) { Exit.of(cue) } else { none }
  if session.lamps == session.lamp_count() {
    return Advice { text: "You've got it: {name_of(pattern)}!", tone: :good, exit }
  }

  hint = if needs_quick_presses(pattern) {
    " Some marbles leave together, so press quickly."
  } else {
    ""
  }

  Advice { text: "Tip each marble at the starred exit until every lamp is lit.{hint}", exit }
}

// What the latest clash cost, if it's still being talked about. One of its marbles got in.
fn marbles_just_lost(session: Session) -> Int? {
  arrivals = session.diary.lines.filter_map(line => {
    if line.fate is :clashed(marble) { marble.due() } else { none }
  })

  latest = try arrivals.max()
  if latest <= session.machine.beat() - beats_of_regret { return none }
  arrivals.count(beat => beat == latest) - 1
}

// Whether two marbles are ever due out at once.
fn needs_quick_presses(pattern: Pattern) -> Bool {
  any_behind(pattern, (reached, wanted) => reached == wanted)
}

fn plain(text: Str) -> Advice { Advice { text } }

fn good(text: Str) -> Advice { Advice { text, tone: :good } }

fn bad(text: Str) -> Advice { Advice { text, tone: :bad } }

test "a pattern needs quick presses only if two of its marbles leave together" {
  for (digits, is_quick) in [
    ("3", false), ("423", true), ("60", false), ("55500", false), ("420", true),
  ] {
    expect Pattern.parse(digits).map(pattern => needs_quick_presses(pattern)) == is_quick
  }
}
