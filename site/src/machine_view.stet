// The machine as it stands at this moment: its marbles, its exits and the lamps of the run.
import ./diary { Diary }
import ./layout { exits, intake }
import ./machine { Exit, Machine, ramp_beats, ticks_per_beat }
import ./machine_parts { Base, Brass, Ramps, Screw, Studs }
import ./marble { Glass, Marble }
import ./session { Session }

const marble_radius = 15.0

pub view MachinePicture(session: Session, starred: Exit?, presses: Int) {
  <svg class="machine" viewBox="-410 0 820 696" role="img" aria-label="The marble machine">
    <defs><Glass/><Brass/></defs>
    <Ramps/>
    <Route machine={session.machine}/>
    <Studs/>
    <Screw tick={session.machine.tick}/>
    <Base tick={session.machine.tick}/>
    <Lamps lit={session.lamps} count={session.lamp_count()}/>
    <Intake tick={session.machine.tick}/>
    <Marbles machine={session.machine} may_feed={session.may_feed_next()}/>
    for exit in exits { <ExitSign exit={exit} machine={session.machine}/> }
    if starred is some(exit) { <Star exit={exit} presses={presses}/> }
    <Clashes machine={session.machine} diary={session.diary}/>
  </svg>
}

// Lights up the ramp that a press would send the highest marble down.
view Route(machine: Machine) {
  if machine.aim() is some(aim) {
    <path
      class="route"
      class.booked={machine.would_clash(aim.exit)}
      d={layout.ramp_path(aim.exit)}
    />
  }
}

// A sign is crossed out if its exit is still to come, and would bring the highest marble back on a
// beat that's taken.
view ExitSign(exit: Exit, machine: Machine) {
  live is_current = machine.aim()?.exit == exit
  live is_booked = not machine.has_passed(exit) and machine.would_clash(exit)

  <g
    class="exit"
    class.current={@is_current}
    class.booked={@is_booked}
    transform="translate({layout.on_chute(exit, 60.0).svg()})"
  >
    <title>"Exit {exit}: {exit - ramp_beats(exit)} up and {ramp_beats(exit)} down, in beats"</title>
    <circle r="22"/>
    <text y="9">"{exit}"</text>
    if @is_booked { <path d="M-15 15 L15 -15"/> }
  </g>
}

// The coach's cue, over the exit that the highest marble should take. It has a count if the marbles
// behind that one leave at the same moment.
view Star(exit: Exit, presses: Int) {
  <g class="cue" data-exit="{exit}" transform="translate({layout.on_chute(exit, 60.0).svg()})">
    <circle r="28"/>
    <path
      transform="translate({layout.side(exit) * 24.0} -32)"
      d="M0 -19 l5.5 12 13 1.5 -9.6 9 2.6 13 -11.5 -6.5 -11.5 6.5 2.6 -13 -9.6 -9 13 -1.5 z"
    />
    if presses > 1 {
      <text x={layout.side(exit) * 70.0} y="-14">"×{presses}"</text>
    }
  </g>
}

// The ring swells on each beat.
view Intake(tick: Int) {
  live pulse = max(1.0 - layout.beat_phase(tick) * 3.0, 0.0)

  <circle
    class="pulse"
    cx={intake.x}
    cy={intake.y}
    r={44.0 - 18.0 * @pulse}
    opacity={@pulse * 0.5}
  />
  <text class="engraving" x="76" y="579" transform="rotate(-4 76 575)">"‹INTAKE"</text>
  <circle class="intake" cx={intake.x} cy={intake.y} r="22"/>
}

view Marbles(machine: Machine, may_feed: Bool) {
  live is_feeding = may_feed and not machine.is_booked(machine.beat() + 1)
  live advance = if @is_feeding { (layout.beat_phase(machine.tick) - 0.6) / 0.4 } else { 0.0 }

  <g class="hopper">
    for place, color in machine.hopper key color {
      <Marble color={color} at={layout.hopper_position(place, @advance)} radius={marble_radius}/>
    }
  </g>
  <g class="riders">
    for rider in machine.riders {
      at = layout.rider_position(rider, machine.tick)
      <Marble color={rider.color} at={at} radius={marble_radius}/>
    }
  </g>
  <g class="rollers">
    for roller in machine.rollers {
      at = layout.roller_position(roller, machine.tick)
      <Marble color={roller.color} at={at} radius={marble_radius}/>
    }
  </g>
  if machine.riders.first() is some(highest) {
    <circle class="halo" cy={layout.rider_position(highest, machine.tick).y} r="20"/>
  }
}

// Sparks fly from a clash, and each marble that didn't get in bounces away.
view Clashes(machine: Machine, diary: Diary) {
  for line in diary.lines {
    :clashed(marble) = line.fate else continue
    age = F64(machine.tick - marble.due() * ticks_per_beat) / F64(ticks_per_beat)
    if age >= 1.0 { continue }
    <Sparks age={age}/>
    if not machine.colors().has(marble.color) {
      <Marble color={marble.color} at={layout.bounce_position(marble, age)} radius={marble_radius}/>
    }
  }
}

view Sparks(age: F64) {
  <g class="sparks" transform="translate({intake.svg()})" opacity={1.0 - age}>
    for degrees in 0..360 by 30 {
      <path transform="rotate({degrees})" d="M{14.0 + 70.0 * age.sqrt()} 0 h24"/>
    }
  </g>
}

view Lamps(lit: Int, count: Int) {
  live spacing = 330.0 / F64(count)

  for lamp in 0..count {
    x = 44.0 + (F64(lamp) + 0.5) * @spacing
    <circle class="lamp" class.lit={lamp < lit} cx={x} cy="636" r={min(@spacing * 0.4, 11.0)}/>
  }
  <text class="engraving" x="209" y="672">"CLEAN RUN"</text>
}
