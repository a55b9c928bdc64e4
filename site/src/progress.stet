// What the player has achieved, which is kept in the browser.
import json { Json }
import storage
import ./pattern { Pattern }

// Each pattern is kept as its digits.
data Progress { found: List<Text> = [], most_marbles: Int = 0 }
Progress is Json

live saved = storage.slot("progress", Progress {})

pub live found: Set<Pattern> =
  Set.of(@saved.value.found.filter_map(digits => Pattern.parse(digits)))

pub live most_marbles = @saved.value.most_marbles

// Returns true if the pattern is new to the player.
pub fn add_pattern(pattern: Pattern) -> Bool {
  if @found.has(pattern) { return false }
  digits = pattern.digits()
  @saved.change(it => it.found.push(copy digits))
  true
}

pub fn note_marbles(count: Int) {
  if count > @most_marbles {
    @saved.change(it => it.most_marbles = max(it.most_marbles, count))
  }
}
