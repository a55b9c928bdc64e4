// What the player has achieved, which is kept in the browser.
import json { Json }
import storage
import ./pace { Pace }
import ./pattern { Pattern }
import ./requests { requests_after }

// Each pattern is kept as its digits.
data Progress { found: List<Text> = [], most_marbles: Int = 0 }
Progress is Json

data Scores {
  bests: Map<Pace, Int> = Map(),
  // For each number of marbles, this has the digits of the request that was met last.
  last_met: Map<Int, Text> = Map(),
}

Scores is Json

live saved = storage.slot("progress", Progress {})

// These have their own slot, since a tab with the page from before scores would drop them.
live scores = storage.slot("scores", Scores {})

pub live found: Set<Pattern> =
  Set.of(@saved.value.found.filter_map(digits => Pattern.parse(digits)))

pub live most_marbles = @saved.value.most_marbles

pub live next_requests =
  requests_after(@scores.value.last_met.values().filter_map(digits => Pattern.parse(digits)))

// Returns true if the pattern is new to the player.
pub fn add_pattern(pattern: Pattern) -> Bool {
  if @found.has(pattern) { return false }
  digits = pattern.digits()
  @saved.change(it => it.found.push(copy digits))
  true
}

pub fn note_marbles(count: Int) {
  if count > @most_marbles {
    @saved.change(it => it.most_marbles = max(it.most_marbles, count))
  }
}

pub fn note_met(request: Pattern) {
  @scores.change(it => it.last_met[request.marbles()] = request.digits())
}

pub fn best_at(pace: Pace) -> Int { @scores.value.bests.get(pace) else 0 }

// Returns true if the score is above the best at that pace, which it then replaces.
pub fn note_score(pace: Pace, score: Int) -> Bool {
  if score <= best_at(pace) { return false }

  // Another tab may have just saved a better one.
  @scores.change(it => {
    is_best = score > (it.bests.get(pace) else 0)
    if is_best { it.bests[pace] = score }
    is_best
  })
}
