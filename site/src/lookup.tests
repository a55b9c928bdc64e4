import ./juggling { ball_positions }
import ./machine { ticks_per_beat }
import ./names { classics }
import ./session { Session }

// The digits of the pattern that's found, or else the name of the reason.
fn answer(typed: Str) -> Text {
  match look_up(typed) {
    :nothing => ""
    :found(pattern) => pattern.digits()
    :refused(reason) => reason.name
  }
}

test "a pattern is found from any start, however it's spaced or repeated" {
  for typed in ["342", "4 2 3", " 423423 ", "423423423423", "4\u{a0}2\t3"] {
    expect answer(typed) == "423"
  }

  expect answer("3333333333") == "3" and answer("045") == "504" and answer("3575") == "7535"
  expect answer("333333342".repeat(2)) == "423333333"
  expect answer("") == "" and answer("   ") == ""
}

test "every classic is found by its digits" {
  for pattern in classics { expect look_up(pattern.digits()) == :found(pattern) }
}

test "the first reason that applies is given" {
  for (reason, entries) in [
    ("not_digits", "4x1 1x -3 4,2,3 ４２３ a"),
    ("exit_one", "441 1 41 44133333333"),
    ("clash", "543 30 4234 4333333333 2000000000"),
    ("too_long", "4233333333 42333333334233333333 2020300300 7445555555"),
    ("too_few", "0 300 20 0000000000 900000000"),
    ("stuck", "744 474 522 62 933 90303"),
  ] {
    for typed in entries.words() { expect (typed, answer(typed)) == (typed, reason) }
  }
}

test "a million digits are judged by all of them" {
  many = "423".repeat(333_333)
  expect answer(many) == "423" and answer(many + "3") == "too_long"
  expect answer(many + "4") == "clash" and answer(many + "x") == "not_digits"
}

// Whether a player who obeys the star earns the pattern with no slip, as the last lamp is lit.
fn can_be_learned(pattern: Pattern) -> Bool {
  var lesson = Session.lesson(pattern)
  for _ in 0..30 * ticks_per_beat {
    _ = lesson.advance()
    while lesson.machine.aim() is some(aim) and aim.exit == lesson.cue() { _ = lesson.press() }
    if lesson.slip is not none { return false }
    if lesson.lamps == lesson.lamp_count() { return lesson.patterns.last() == pattern }
  }

  false
}

// README.md's table, the slow way. The machine itself says whether the screw can do a pattern.
fn plain_answer(digits: Str) -> Text {
  if digits.has('1') { return "exit_one" }

  trips = digits.repeat(20).bytes.map(digit => Int(digit - '0'))
  for beat in 0..digits.size {
    if trips[beat] == 0 { continue }
    back = beat + trips[beat]
    if trips[back] == 0 { return "clash" }
    for other in beat + 1..back {
      if other + trips[other] == back { return "clash" }
    }
  }

  var size = 1
  while digits[..size].repeat(digits.size / size) != digits { size += 1 }
  if size > 9 { return "too_long" }
  if trips[..size].sum() < 2 * size { return "too_few" }

  starts = List.filled_by(size, start => digits[start..size] + digits[..start])
  highest = starts.max() else panic("there are no digits")
  pattern = Pattern.parse(highest) else panic("{highest} isn't a pattern")
  if can_be_learned(pattern) { highest } else { "stuck" }
}

fn expect_plain_answer(digits: Str) {
  expect (digits, answer(digits)) == (digits, plain_answer(digits))
  if look_up(digits) is :found(pattern) {
    demo = Session.demo(pattern)
    expect demo.patterns.last() == pattern and demo.machine.in_play() == pattern.marbles()
    expect ball_positions(pattern, 0.0).size == pattern.marbles()
  }
}

test "up to four digits get the table's answer, and a pattern can be watched and learned" {
  set_time_limit(120s)
  for size in 1..=4 {
    for number in 0..10.pow(size) { expect_plain_answer(number.zero_pad(size)) }
  }
}

type Beats = Int where 5 <= it <= 11
type Repeats = Int where 1 <= it <= 3

// Random digits seldom fit together. Trading where two trips end keeps them fitting.
test "so do longer rounds that fit together" (
  usual: Trip,
  beats: Beats,
  trades: [(u8, Bool); 12],
  repeats: Repeats,
) {
  var trips = List.filled(beats, Int(usual))
  for (at, is_far) in trades {
    gap = if is_far { 2 } else { 1 }
    (first, second) = (Int(at) % beats, (Int(at) + gap) % beats)
    (longer, shorter) = (trips[second] + gap, trips[first] - gap)
    if longer > 9 or shorter < 0 or shorter == 1 or longer == 1 { continue }
    (trips[first], trips[second]) = (longer, shorter)
    expect_plain_answer(trips.map(trip => "{trip}").join("").repeat(repeats))
  }
}
