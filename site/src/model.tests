// A plain model of a whole game, written from the rules in README.md, and compared with the real
// one after every beat. It counts whole beats, forgets nothing, and calls none of the game's code.
import random
import ./machine { ticks_per_beat }
import ./session { Event, Session }

// Asking for this exit leaves a marble on the screw until it spills.
const spill = 10

const requests: List<Text> = ["423", "534", "645", "756", "86", "97"]

type Ending = open | caught | spoiled

// A beat with no marble has a trip of 0.
data Throw { exit: Int, in_play: Int, ending: Ending }

data Model {
  throws: List<Throw> = [],
  waiting: Int = 3,
  in_play: Int = 0,
  lamps: Int = 0,
  clashes: Int = 0,
  has_won: Bool = false,
  beats_read: Int = 0,
  patterns: List<Text> = [],
  scored: List<Text> = [],
}

fn Model.marbles(self) -> Int { @waiting + @in_play }

fn Model.is_over(self) -> Bool { @has_won or @marbles() < 2 }

// Plays one beat, in which the marble that goes in is wanted at an exit. Returns the patterns that
// are announced.
fn Model.play_beat(edit self, wanted: Int) -> List<Text> {
  now = @throws.size
  var arriving = List<Int>()
  for at, throw in @throws {
    if throw.exit > 0 and at + min(throw.exit, 9) == now { arriving.push(at) }
  }

  is_clean_catch = arriving.size == 1 and @throws[arriving[0]].exit != spill
  for at in arriving {
    @throws[at].ending = if is_clean_catch { :caught } else { :spoiled }
  }

  is_empty = arriving.is_empty() and @waiting == 0
  if arriving.size > 1 {
    @in_play -= arriving.size - 1
    @clashes += 1
    @lamps = 0
  } else if is_empty {
    @lamps = max(@lamps - 1, 0)
  } else if arriving.is_empty() {
    @waiting -= 1
    @in_play += 1
  } else if is_clean_catch and @waiting == 0 {
    @lamps += 1
  }

  if @lamps == 2 * @marbles() + 4 {
    if @marbles() == 9 { @has_won = true } else { (@lamps, @waiting) = (0, 1) }
  }

  // A marble can't leave before the ones above it, and each beat between them is two exits.
  var exit = wanted
  for at, throw in @throws { exit = max(exit, throw.exit - 2 * (now - at)) }
  @throws.push(
    if is_empty {
      Throw { exit: 0, in_play: @in_play, ending: :caught }
    } else {
      Throw { exit, in_play: @in_play, ending: :open }
    }
  )

  announced = @announce()
  @scored = Set.of(@scored + announced).keys()
  announced
}

fn marbles_in(digits: Str) -> Int { digits.bytes.sum(digit => Int(digit - '0')) / digits.size }

fn Model.score(self) -> Int {
  var score = 100 * @scored.count(digits => requests.has(digits))
  for marbles in 1..=9 {
    worths = @scored
      .filter(digits => marbles_in(digits) == marbles)
      .map(digits => 10 * marbles * Set.of(digits.bytes).size)
    score += worths.sorted().last_items(3).sum()
  }

  score
}

fn Model.announce(edit self) -> List<Text> {
  var announced = List<Text>()
  while @throws.get(@beats_read) is some(throw) and throw.ending != :open {
    @beats_read += 1
    digits = pattern_ending(@throws[..@beats_read]) else continue
    if @patterns.last() == digits { continue }
    @patterns = @patterns.filter(other => other != digits) + [digits]
    announced.push(digits)
  }

  announced
}

fn pattern_ending(throws: [Throw]) -> Text? {
  marbles = throws[throws.size - 1].in_play
  for size in reverse 1..=min(9, throws.size) {
    round = throws[throws.size - size..].map(throw => throw.exit)
    length = max(2 * size, round.max() else 0)
    if length > throws.size or round.sum() != marbles * size { continue }

    latest = throws[throws.size - length..]
    starts = List.filled_by(size, at => (round[at..] + round[..at]).map(trip => "{trip}").join(""))
    landings = List.filled_by(40, beat => beat + round[beat % size])
    if latest.all(throw => throw.ending == :caught)
        and latest[size..].map(throw => throw.exit)
          == latest[..length - size].map(throw => throw.exit)
        and Set.of(starts).size == size
        and Set.of(landings).size == landings.size {
      return starts.max()
    }
  }

  none
}

// Plays the real game up to its next beat, and gives each marble the exit that the model did.
fn play_beat(edit session: Session, throws: [Throw]) -> List<Event> {
  var events = List<Event>()
  for _ in 0..ticks_per_beat {
    while session.machine.aim() is some(aim) and aim.exit == throws[aim.entered - 1].exit {
      expect session.press() == [:tipped(aim)]
    }

    events.append(session.advance())
  }

  events
}

// Plays both games, with `wanted` choosing each exit from the beat and the number of marbles.
fn compare(beats: Int, wanted: fn(Int, Int) -> Int) -> Model {
  var session = Session.game(), model = Model {}
  for beat in 0..beats {
    if model.is_over() { break }
    marbles_before = model.marbles()
    scored_before = model.scored.size
    announced = model.play_beat(wanted(beat, marbles_before).clamp(2, spill))
    events = play_beat(edit session, model.throws)

    expect session.machine.in_play() == model.in_play
    expect session.machine.hopper.size == model.waiting
    expect (session.lamps, session.clashes) == (model.lamps, model.clashes)
    expect session.lamp_count() == 2 * model.marbles() + 4
    expect session.most_in_play == model.throws.map(throw => throw.in_play).max()
    expect (session.has_won, session.is_over()) == (model.has_won, model.is_over())
    expect events.has(:earned_marble) == (model.marbles() > marbles_before)
    expect session.patterns.map(pattern => pattern.digits()) == model.patterns
    expect events.filter_map(event => credited_digits(event)) == announced
    expect session.scorecard.score() == model.score()
    expect events.filter_map(event => met_digits(event))
      == model.scored[scored_before..].filter(digits => requests.has(digits))
    if beat >= 2 {
      expect session.request()?.digits() == requests.get(model.in_play - 3)
    }
  }

  model
}

fn credited_digits(event: Event) -> Text? {
  if event is :credited(pattern) { pattern.digits() } else { none }
}

fn met_digits(event: Event) -> Text? {
  if event is :met_request(pattern) { pattern.digits() } else { none }
}

// Each of these is a round of exits, counted up or down from the number of marbles. Random exits
// would lose the game in a few beats, so most of them can be juggled.
const figures: List<List<Int>> = [
  [0], [0], [1, -1], [1, -1, 0], [2, 0, -2], [1, -1, 0, 0], [1, -1, 1, -1, 0], [1], [2], [3],
  [1, -1, 0, 0, 0, 0, 0, 0, 0], [1, -1, 0, 0, 0, 0, 0, 0, 0, 0], [1, 0], [0, -1, 0], [spill],
  [1, -1, 1, -1, 1, -1, 1, -1, 1, -1],
]

// Plays figures between stretches of plain juggling, which are long in some games and short in
// others.
fn agrees_with_seed(seed: Int) -> Model {
  var rng = random.new(seed), offsets = List<Int>()
  longest_stretch = [1, 8, 30, 120][rng.below(4)]
  while offsets.size < 300 {
    offsets.grow_by(rng.below(longest_stretch), 0)
    figure = figures[rng.below(figures.size)]
    for _ in 0..1 + rng.below(4) { offsets.extend(figure) }
  }

  compare(300, (beat, marbles) => marbles + offsets[beat])
}

test "a game agrees with the model" (seed: Int) { _ = agrees_with_seed(seed) }

test "a game agrees with the model when its exits are chosen blindly" (exits: List<u8>) {
  _ = compare(exits.size, (beat, _) => 2 + Int(exits[beat]) % 9)
}

test "the games that are compared include wins, losses and long rounds" {
  set_time_limit(120s)
  games = List.filled_by(100, seed => agrees_with_seed(seed))
  expect games.any(game => game.has_won and game.clashes > 0)
  expect games.any(game => game.marbles() < 2)
  expect games.any(game => game.patterns.any(digits => digits.size == 9))
  expect games.any(game => game.patterns.any(digits => digits.has('0')))
  expect games.any(game => game.scored.count(digits => marbles_in(digits) == 3) > 3)
  expect requests.all(request => games.any(game => game.scored.has(request)))
}
