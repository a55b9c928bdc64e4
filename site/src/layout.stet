// Where the machine's parts and marbles are in its picture. The screw stands on x = 0.
import ./machine {
  Exit, Rider, Roller, lowest_exit, ramp_beats, ticks_per_beat, ticks_per_exit, top_exit,
}
import ./point { Point, eased }

pub const intake = Point { x: 0.0, y: 580.0 }

// The height from one exit to the next, which is also the pitch of the screw's thread.
pub const exit_spacing = 60.0

const gate_distance = 98.0
const last_stretch = 125.0
const slope = 0.07
const curve_steps = 48

// A tipped marble takes this long to get from the screw to its ramp.
const hop_ticks = ticks_per_beat / 4

pub const exits: List<Exit> = [2, 3, 4, 5, 6, 7, 8, 9]

// Even exits are on the left, and odd ones on the right.
pub fn side(exit: Exit) -> F64 {
  if exit % 2 == 0 { -1.0 } else { 1.0 }
}

// How far from the screw each ramp swings out, starting with the lowest.
const reaches: List<F64> = [150.0, 168.0, 218.0, 238.0, 296.0, 308.0, 374.0, 378.0]

pub fn exit_height(exit: Exit) -> F64 { intake.y - F64(exit - 1) * exit_spacing }

// A point on the straight chute that leads out of an exit.
pub fn on_chute(exit: Exit, distance: F64) -> Point {
  Point { x: side(exit) * distance, y: exit_height(exit) + distance * slope }
}

// A ramp's course, from the gate where a marble waits for the beat to the intake. It's one curve,
// which then joins a gutter that all the ramps on its side share.
fn course(exit: Exit) -> List<Point> {
  gate = on_chute(exit, gate_distance)
  pull = gate_distance + (reaches[exit - lowest_exit] - gate_distance) * 4.0 / 3.0
  on_gutter = Point { x: gate.x, y: intake.y - gate_distance * slope }
  toward_gutter = Point { x: side(exit) * pull, y: intake.y - pull * slope }
  curve = [gate, on_chute(exit, pull), toward_gutter, on_gutter]
  List.filled_by(curve_steps + 1, step => on_curve(curve, F64(step) / F64(curve_steps))) + [intake]
}

fn on_curve(controls: [Point], fraction: F64) -> Point {
  if controls.size == 1 { return controls[0] }
  fewer = List.filled_by(controls.size - 1, at => controls[at].toward(controls[at + 1], fraction))
  on_curve(fewer, fraction)
}

const courses: List<List<Point>> = exits.map(exit => course(exit))

// A ramp as an SVG path, from the screw to the intake.
pub fn ramp_path(exit: Exit) -> Text {
  points = courses[exit - lowest_exit].map(point => point.svg())
  "M{on_chute(exit, 0.0).svg()} L{points.join(" L")}"
}

// Where a marble is on a ramp when it has some beats still to go.
pub fn on_ramp(exit: Exit, beats_to_go: F64) -> Point {
  points = courses[exit - lowest_exit]
  gaps = List.filled_by(points.size - 1, at => points[at].distance_to(points[at + 1]))
  var rolled = gaps.sum() - distance_to_go(gaps.sum(), F64(ramp_beats(exit)), beats_to_go)
  for at, gap in gaps {
    if rolled < gap { return points[at].toward(points[at + 1], rolled / gap) }
    rolled -= gap
  }

  intake
}

// The last beat covers the same stretch of gutter, whichever ramp a marble has come down.
fn distance_to_go(length: F64, beats: F64, beats_to_go: F64) -> F64 {
  if beats_to_go >= beats { return length }
  if beats == 1.0 { return length * beats_to_go }
  if beats_to_go <= 1.0 { return last_stretch * beats_to_go }
  last_stretch + (length - last_stretch) * (beats_to_go - 1.0) / (beats - 1.0)
}

fn on_screw(entered: Int, tick: Int) -> Point {
  climbed = F64(tick - entered * ticks_per_beat) / F64(ticks_per_exit) * exit_spacing
  Point { x: 0.0, y: max(intake.y - climbed, exit_height(top_exit)) }
}

pub fn rider_position(rider: Rider, tick: Int) -> Point { on_screw(rider.entered, tick) }

pub fn roller_position(roller: Roller, tick: Int) -> Point {
  beats_to_go = F64(roller.due() * ticks_per_beat - tick) / F64(ticks_per_beat)
  hop = eased(F64(tick - roller.tipped_at) / F64(hop_ticks))
  on_screw(roller.entered, roller.tipped_at).toward(on_ramp(roller.exit, beats_to_go), hop)
}

// A marble that loses a clash bounces back the way it came, and is out of the picture in a beat.
pub fn bounce_position(roller: Roller, beats_since: F64) -> Point {
  x = side(roller.exit) * 300.0 * beats_since
  Point { x, y: intake.y - (900.0 - 1050.0 * beats_since) * beats_since }
}

// How far the thread has climbed since it last looked the same.
pub fn thread_rise(tick: Int) -> F64 {
  F64(tick % ticks_per_exit) / F64(ticks_per_exit) * exit_spacing
}

// How much of the current beat has gone by, from 0 to 1.
pub fn beat_phase(tick: Int) -> F64 { F64(tick % ticks_per_beat) / F64(ticks_per_beat) }

// Where a waiting marble is. The hopper is a tube in the base that bends up into the intake, and
// the marbles move along by one place as `advance` goes from 0 to 1.
pub fn hopper_position(place: Int, advance: F64) -> Point {
  waiting = Point { x: -32.0 * F64(place), y: intake.y + 58.0 }
  next = if place == 0 { intake } else { Point { ..waiting, x: waiting.x + 32.0 } }
  waiting.toward(next, eased(advance))
}
