// A game's score, which is worked out from the patterns that have been credited in it.
import ./pattern { Pattern }

// For each number of marbles, only this many patterns count.
const places = 3

const request_bonus = 100

// A gap's 0 is a digit like any other.
pub fn worth(pattern: Pattern) -> Int { 10 * pattern.marbles() * Set.of(pattern.trips).size }

pub type Scorecard {
  pub readonly requests: List<Pattern>,
  pub readonly credited: List<Pattern> = [],
  // These are the credited patterns that are worth most, among those with as many marbles.
  counted: List<Pattern> = [],
}

pub fn Scorecard.new(take requests: List<Pattern> = []) -> Scorecard { Scorecard { requests } }

pub fn Scorecard.met_count(self) -> Int { @requests.count(request => @credited.has(request)) }

pub fn Scorecard.score(self) -> Int { @counted.sum(worth) + request_bonus * @met_count() }

// Returns true if this meets a request.
pub fn Scorecard.add(edit self, pattern: Pattern) -> Bool {
  if @credited.has(pattern) { return false }
  @credited.push(pattern)

  rivals = @counted.filter(other => other.marbles() == pattern.marbles())
  if rivals.size < places {
    @counted.push(pattern)
  } else if rivals.min_by(worth) is some(weakest) and worth(weakest) < worth(pattern) {
    at = @counted.find(weakest) else panic("a rival isn't counted")
    @counted[at] = pattern
  }

  @requests.has(pattern)
}
