// The wood and brass of the machine.
import ./layout { exit_spacing, exits, intake }
import ./machine { ramp_beats, ticks_per_beat }

pub view Brass() {
  <linearGradient id="brass">
    <stop offset="0" stop-color="#8a5a1c"/>
    <stop offset="0.35" stop-color="#ffe6a0"/>
    <stop offset="0.6" stop-color="#dca640"/>
    <stop offset="1" stop-color="#6d4312"/>
  </linearGradient>
}

// Each layer is drawn for every ramp before the next, so that they merge neatly in the gutters.
pub view Ramps() {
  <g class="ramps">
    <g class="shadow">
      for exit in exits { <path d={layout.ramp_path(exit)}/> }
    </g>
    <g class="wood">
      for exit in exits { <path d={layout.ramp_path(exit)}/> }
    </g>
    <g class="groove">
      for exit in exits { <path d={layout.ramp_path(exit)}/> }
    </g>
  </g>
}

// A marble passes one stud on each beat, so the studs show how long each ramp takes.
pub view Studs() {
  for exit in exits {
    for beats_to_go in 1..=ramp_beats(exit) {
      stud = layout.on_ramp(exit, F64(beats_to_go))
      <circle class="stud" cx={stud.x} cy={stud.y} r="4"/>
    }
  }
}

// The thread seems to turn because it climbs, and then jumps back by exactly one turn.
pub view Screw(tick: Int) {
  <rect class="casing" x="-41" y="56" width="82" height="550" rx="8"/>
  <svg x="-41" y="56" width="82" height="550" viewBox="-41 56 82 550">
    <g transform="translate(0 {(-layout.thread_rise(tick)).to_fixed(1)})">
      <path class="thread behind" d={thread(from: 0.0, across: -1.0)}/>
      <rect fill="url(#brass)" class="shaft" x="-10" y="0" width="20" height="700"/>
      <path class="thread" fill="url(#brass)" d={thread(from: 0.5, across: 1.0)}/>
    </g>
  </svg>
  <path class="paint" d="M-52 62 V50 Q-48 18 0 14 Q48 18 52 50 V62 Z"/>
  <rect fill="url(#brass)" x="-57" y="56" width="114" height="11" rx="5"/>
  <Gear x={0.0} y={38.0} radius={13.0} turns={F64(tick) / F64(ticks_per_beat) / 4.0}/>
}

// One half of every turn of the thread, running up and across in the given direction.
fn thread(from: F64, across: F64) -> Text {
  rise = exit_spacing / 2.0
  width = 68.0 * across
  var path = ""
  for turn in -2..10 {
    y = intake.y + 1.0 - (F64(turn) - from) * exit_spacing
    path.add("M{-width / 2.0} {y} c0 {-rise / 3.0} {width} {-rise * 2.0 / 3.0} {width} {-rise} v9 ")
    path.add("c0 {rise / 2.0} {-width} {rise * 5.0 / 6.0} {-width} {rise} z ")
  }

  path
}

view Gear(x: F64, y: F64, radius: F64, turns: F64) {
  <g class="gear" transform="translate({x} {y}) rotate({(turns * 360.0).to_fixed(1)})">
    <circle class="teeth" r={radius} pathLength="20"/>
    <circle class="rim" r={radius - 4.0}/>
    <path class="spokes" d="M{4.0 - radius} 0 H{radius - 4.0} M0 {4.0 - radius} V{radius - 4.0}"/>
  </g>
}

// The base has the hopper's tube on the left, and room for the run's lamps on the right.
pub view Base(tick: Int) {
  live turns = F64(tick) / F64(ticks_per_beat) / 4.0

  <rect class="foot" x="-370" y="670" width="70" height="20" rx="7"/>
  <rect class="foot" x="300" y="670" width="70" height="20" rx="7"/>
  <rect class="paint" x="-395" y="604" width="790" height="76" rx="14"/>
  <path class="tube" d="M-262 638 H0 V590"/>
  <text class="engraving" x="-130" y="672">"HOPPER"</text>
  <Gear x={-352.0} y={642.0} radius={24.0} turns={@turns}/>
  <Gear x={-312.0} y={630.0} radius={15.0} turns={-@turns + 0.02}/>
}
