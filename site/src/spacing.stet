// How far apart the marbles ride on the screw, and what that means for a pattern.
import ./machine { exits_per_beat }
import ./pattern { Pattern }

// Where a marble is when one that went in this many beats before it is level with an exit.
pub fn exit_behind(exit: Int, beats: Int) -> Int { exit - exits_per_beat * beats }

// Whether some marble leaves with one behind it that passes a test. `is_so` is given the exit that
// the one behind has reached, and the exit that the pattern wants for it. It's inline so that a
// caller's proof can read the loop.
pub inline fn any_behind(pattern: Pattern, is_so: fn(Int, Int) -> Bool) -> Bool {
  for beat, trip in pattern.trips {
    for later in beat + 1..=beat + trip / exits_per_beat {
      wanted = pattern.trip_on(later)
      if wanted > 0 and is_so(exit_behind(trip, later - beat), wanted) { return true }
    }
  }

  false
}
