// A game's score, which is worked out from the patterns that have been credited in it.
import ./pattern { Pattern }

// For each number of marbles, only this many patterns count.
const places = 3

const request_bonus = 100

// A gap's 0 is a digit like any other.
pub fn worth(pattern: Pattern) -> Int {
  claim result >= 0

  10 * pattern.marbles() * Set.of(pattern.trips).size
}

pub type Scorecard {
  pub readonly requests: List<Pattern>,
  pub readonly credited: List<Pattern> = [],
  // These are the credited patterns that are worth most, among those with as many marbles.
  counted: List<Pattern> = [],
}
  // Only a credited pattern counts, and none counts twice.
  claim every pattern in @counted { @credited.has(pattern) }
  claim every later in 0..@counted.size {
    every earlier in 0..later { @counted[earlier] != @counted[later] }
  }
  // At most three count for each number of marbles.
  claim every marbles: Int { count_with_marbles(@counted, marbles) <= 3 }
  // A pattern is left out only for three with as many marbles, each worth at least as much.
  claim every pattern in @credited {
    @counted.has(pattern)
      or (count_with_marbles(@counted, pattern.marbles()) == 3 and every other in @counted {
        if other.marbles() == pattern.marbles() { worth(other) >= worth(pattern) }
      })
  }

spec fn count_with_marbles(patterns: [Pattern], marbles: Int) -> Int {
  patterns.count(pattern => pattern.marbles() == marbles)
}

pub fn Scorecard.new(take requests: List<Pattern> = []) -> Scorecard {
  claim result.requests == requests and result.credited.is_empty() and result.points() == 0

  Scorecard { requests }
}

pub fn Scorecard.met_count(self) -> Int { @requests.count(request => @credited.has(request)) }

// The score as claims speak of it, where no sum can overflow.
pub spec fn Scorecard.points(self) -> Int {
  @counted.sum(worth) + 100 * @requests.count(request => @credited.has(request))
}

pub fn Scorecard.score(self) -> Int {
  claim result == @points()

  @counted.sum(worth) + request_bonus * @met_count()
}

// Returns true if this meets a request.
pub fn Scorecard.add(edit self, pattern: Pattern) -> Bool {
  claim @requests == old @requests
  claim if (old @credited).has(pattern) {
    identical(self, old self)
  } else {
    @credited == old @credited + [pattern]
  }

  claim result == (@requests.has(pattern) and not (old @credited).has(pattern))

  // No pattern ever costs the player anything.
  claim @points() >= (old self).points()

  if @credited.has(pattern) { return false }
  @credited.push(pattern)

  rivals = @counted.filter(other => other.marbles() == pattern.marbles())
  spec before = @counted
  prove rivals.size == count_with_marbles(before, pattern.marbles()) <= 3
  if rivals.size < places {
    @counted.push(pattern)
  } else if rivals.min_by(worth) is some(weakest) and worth(weakest) < worth(pattern) {
    at = @counted.find(weakest) else panic("a rival isn't counted")
    @counted[at] = pattern

    // Whatever was left out before is worth no more than the weakest, so it stays out.
    prove every other in before {
      if other.marbles() == pattern.marbles() {
        rivals.has(other) and worth(other) >= worth(weakest)
      }
    }
  } else {
    prove every other in before {
      if other.marbles() == pattern.marbles() {
        rivals.has(other) and worth(other) >= worth(pattern)
      }
    }
  }

  prove @requests.count(request => @credited.has(request))
    >= @requests.count(request => (old @credited).has(request))

  @requests.has(pattern)
}
