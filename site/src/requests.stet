// The patterns that the juggler asks for.
import ./pattern { Pattern }

fn list_of(patterns: Str) -> List<Pattern> {
  patterns.words().list().map(digits => Pattern.parse(digits) else panic("{digits} is no pattern"))
}

// There's one list for each number of marbles, from three to eight.
pub const lists: List<List<Pattern>> = [
  list_of("423 42"),
  list_of("534 53 53444 642"),
  list_of("645 64 753"),
  list_of("756 75 864"),
  list_of("86 975"),
  list_of("97"),
]

// A game's requests, given the one that was met last from each list, if any was.
pub fn requests_after(last_met: [Pattern]) -> List<Pattern> {
  lists.map(list => match list.find_where(request => last_met.has(request)) {
    some(at) => list[(at + 1) % list.size]
    none => list[0]
  })
}

pub const first_requests: List<Pattern> = requests_after([])
