// The beats as a strip that slides past the intake. Each trip is an arc from the beat on which its
// marble went in to the beat on which it comes back, so the gaps are plain to see.
import ./diary { Diary, Line }
import ./machine { Machine, Roller, ticks_per_beat, top_exit }
import ./marble { Marble }
import ./point { Point }

const beat_width = 28.0
const baseline = 78.0
const beats_behind = 7

pub view Timeline(machine: Machine, diary: Diary) {
  live scroll = -F64(machine.tick) / F64(ticks_per_beat) * beat_width

  <svg class="timeline" viewBox="-176 0 448 122" role="img" aria-label="The beats at the intake">
    <path class="now" d="M0 20 V{baseline + 14.0}"/>
    <text class="caption" y="14">"now"</text>
    <g transform="translate({@scroll.to_fixed(1)} 0)">
      for line in diary.lines if line.beat > machine.beat() - beats_behind - top_exit {
        <PastBeat line={line} trip={line.marble(machine.rollers)}/>
      }
      for beat in machine.beat() + 1..=machine.beat() + top_exit + 1 {
        <ComingBeat beat={beat} marbles={machine.rollers.filter(roller => roller.due() == beat)}/>
      }
      if machine.aim() is some(aim) {
        <g class="aim" class.booked={machine.would_clash(aim.exit)}>
          <path d={arc(aim)}/>
          <circle cx={x_of(aim.due())} cy={baseline} r="12.5"/>
        </g>
      }
    </g>
  </svg>
}

// A beat that has been, with the number of the exit that its marble took, or 0 if it was empty.
view PastBeat(line: Line, trip: Roller?) {
  if trip is some(marble) {
    <path class="trip color-{marble.color}" class.over={line.fate is not :away} d={arc(marble)}/>
  }
  <circle
    class="past"
    class.empty={line.fate is :no_marble}
    cx={x_of(line.beat)}
    cy={baseline}
    r="4"
  />
  <text class="digit" class.clashed={line.fate is :clashed(_)} x={x_of(line.beat)} y="113">
    if trip is some(marble) { "{marble.exit}" } else if line.fate is :no_marble { "0" } else { "·" }
  </text>
}

view ComingBeat(beat: Int, marbles: List<Roller>) {
  <g class="coming" class.taken={marbles.size == 1} class.clash={marbles.size > 1}>
    <circle cx={x_of(beat)} cy={baseline} r="9.5"/>
    for place, marble in marbles {
      at = Point { x: x_of(beat), y: baseline + 11.0 * F64(place) }
      <Marble color={marble.color} at={at} radius={9.0}/>
    }
  </g>
}

fn x_of(beat: Int) -> F64 { F64(beat) * beat_width }

fn arc(trip: Roller) -> Text {
  middle = (x_of(trip.entered) + x_of(trip.due())) / 2.0
  pull = baseline - 18.0 - 11.0 * F64(trip.exit)
  "M{x_of(trip.entered)} {baseline} Q{middle} {pull} {x_of(trip.due())} {baseline}"
}
