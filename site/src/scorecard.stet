// A game's score, which is worked out from the patterns that have been credited in it.
import ./pattern { Pattern }

// For each number of marbles, only this many patterns count.
const places = 3

// A gap's 0 is a digit like any other.
pub fn worth(pattern: Pattern) -> Int { 10 * pattern.marbles() * Set.of(pattern.trips).size }

pub type Scorecard {
  pub readonly credited: List<Pattern> = [],
  // These are the credited patterns that are worth most, among those with as many marbles.
  counted: List<Pattern> = [],
}

pub fn Scorecard.new() -> Scorecard { Scorecard {} }

pub fn Scorecard.score(self) -> Int { @counted.sum(worth) }

pub fn Scorecard.add(edit self, pattern: Pattern) {
  if @credited.has(pattern) { return }
  @credited.push(pattern)

  rivals = @counted.filter(other => other.marbles() == pattern.marbles())
  if rivals.size < places {
    @counted.push(pattern)
  } else if rivals.min_by(worth) is some(weakest) and worth(weakest) < worth(pattern) {
    at = @counted.find(weakest) else panic("a rival isn't counted")
    @counted[at] = pattern
  }
}
