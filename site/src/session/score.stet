// What a game's credits do to its score and its requests.
part of session

// The request for the number of marbles in play. While a game's first marbles are going in, it's
// the one for all of them.
pub fn Session.request(self) -> Pattern? {
  marbles = if @machine.beat() < first_marbles { first_marbles } else { @machine.in_play() }
  @scorecard.requests.first_where(request => request.marbles() == marbles)
}

// Returns an event for each request that's met.
fn keep_score(edit scorecard: Scorecard, events: [Event]) -> List<Event> {
  claim scorecard.requests == (old scorecard).requests
  claim scorecard.points() >= (old scorecard).points()
  claim every pattern: Pattern {
    scorecard.credited.has(pattern)
      == ((old scorecard).credited.has(pattern) or events.has(:credited(pattern)))
  }

  claim every event in result { event is :met_request(_) }
  claim every pattern: Pattern {
    result.has(:met_request(pattern)) == meets(old scorecard, events, pattern)
  }

  var news = List<Event>()
  for event in events {
    if event is :credited(pattern) and scorecard.add(pattern) { news.push(:met_request(pattern)) }
  }

  news
}

spec fn keeps_score_rules(before: Session, after: Session, events: [Event]) -> Bool {
  // The scorecard gets just the patterns that are credited, up to the beat that ends the game.
  scores_credits = if after.mode is :game {
    every pattern: Pattern {
      after.scorecard.credited.has(pattern)
        == (before.scorecard.credited.has(pattern)
          or (is_playing(before) and events.has(:credited(pattern))))
    }
  }

  // A game's requests never change, and its score never falls, or changes once it's over.
  loses_nothing = if after.mode is :game {
    after.scorecard.requests == before.scorecard.requests
      and after.scorecard.points() >= before.scorecard.points()
      and (is_playing(before) or identical(after.scorecard, before.scorecard))
  }

  // A request is met just when its pattern is first credited in the game.
  meets_requests = every pattern: Pattern {
    events.has(:met_request(pattern))
      == (is_playing(before) and meets(before.scorecard, events, pattern))
  }

  scores_credits and loses_nothing and meets_requests
}

// Whether these events credit a request for the first time.
spec fn meets(scorecard: Scorecard, events: [Event], pattern: Pattern) -> Bool {
  scorecard.requests.has(pattern)
    and not scorecard.credited.has(pattern)
    and events.has(:credited(pattern))
}
