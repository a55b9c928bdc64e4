// Where a juggler's hands and balls are at any time in a pattern. Time is counted in throws, and
// the hands take turns, so an odd trip crosses over and an even one comes back to the same hand.
import math { pi }
import ./pattern { Pattern }
import ./point { Point }

// The right hand throws on even beats, and the left on odd ones. Each throws from near the middle,
// swings out to catch a beat later, and scoops back in.
pub fn hand_position(beat: Int, time: F64) -> Point {
  side = if beat.floor_mod(2) == 0 { 1.0 } else { -1.0 }
  angle = pi * (time - F64(beat))
  lift = angle.sin() * (if angle.sin() > 0.0 { 4.0 } else { 10.0 })
  Point { x: side * (36.0 - 15.0 * angle.cos()), y: -lift }
}

// The balls are always in the same order, so each can keep its color.
pub fn ball_positions(pattern: Pattern, time: F64) -> List<Point> {
  first_throws(pattern)
    .map(first => ball_position(pattern, latest_throw(pattern, first, time), time))
}

// A higher pattern has to be thrown faster to look right.
pub fn throws_per_second(pattern: Pattern) -> F64 { 1.7 + 0.4 * F64(pattern.highest()) }

// The beat on which each ball is first thrown.
fn first_throws(pattern: Pattern) -> List<Int> {
  var firsts = List<Int>(), landings = Set<Int>()
  for beat in 0..pattern.highest() {
    trip = pattern.trip_on(beat)
    if trip > 0 and not landings.has(beat) { firsts.push(beat) }
    landings.add(beat + trip)
  }

  firsts
}

// Follows one ball from its first throw. Whole laps of its course through the pattern are skipped.
fn latest_throw(pattern: Pattern, first: Int, time: F64) -> Int {
  var lap: Int = pattern.trip_on(first)
  while lap % pattern.trips.size != 0 { lap += pattern.trip_on(first + lap) }

  now = time.floor().to_int() else panic("the time isn't a number")
  var beat = first + (now - first).floor_div(lap) * lap
  while beat + pattern.trip_on(beat) <= now { beat += pattern.trip_on(beat) }
  beat
}

// A ball spends the last beat of its trip in a hand. Jugglers don't throw a 2 at all, but hold it.
fn ball_position(pattern: Pattern, thrown: Int, time: F64) -> Point {
  trip = pattern.trip_on(thrown)
  flight = F64(trip - 1)
  progress = (time - F64(thrown)) / flight
  if trip <= 2 or progress >= 1.0 { return hand_position(thrown + trip, time) }

  from = hand_position(thrown, F64(thrown))
  to = hand_position(thrown + trip, F64(thrown) + flight)
  along = from.toward(to, progress)
  Point { ..along, y: along.y - 4.0 * height(pattern, flight) * progress * (1.0 - progress) }
}

// The highest throw of a pattern fits under the stage's curtain, and the rest are scaled to match.
fn height(pattern: Pattern, flight: F64) -> F64 {
  longest = F64(pattern.highest() - 1)
  min(34.0 + 24.0 * longest, 152.0) * (flight / longest).pow(1.5)
}
