// The little theater beside the machine, where a juggler performs the latest pattern.
import ./juggling { ball_positions, hand_position, throws_per_second }
import ./marble { Marble }
import ./names { name_of }
import ./pattern { Pattern }
import ./point { Point }

pub view Stage(pattern: Pattern?, is_new: Bool, is_moving: Bool) {
  var seconds = 0.0

  task perform {
    run while is_moving and pattern is not none

    var last_frame = await Window.next_frame()
    loop {
      now = await Window.next_frame()
      @seconds += min(now - last_frame, 100.0) / 1000.0
      last_frame = now
    }
  }

  <figure class="stage">
    <svg
      viewBox="-205 -176 410 256"
      preserveAspectRatio="xMidYMax meet"
      role="img"
      aria-label="The juggler"
    >
      <Scenery/>
      if pattern is some(act) {
        <Performance pattern={act} time={@seconds * throws_per_second(act)}/>
      } else {
        <Juggler
          left={Point { x: -27.0, y: 12.0 }}
          right={Point { x: 27.0, y: 12.0 }}
          gaze={Point { x: -200.0, y: -60.0 }}
        />
      }
    </svg>
    if is_new { <span class="rosette">"New in your book!"</span> }
    <figcaption aria-live="polite">
      if pattern is some(act) {
        <span class="placard" key={act.digits()}>
          <strong>{name_of(act)}</strong>
          " "
          <span class="digits">{act.digits()}</span>
        </span>
      } else {
        <span class="waiting">"Repeat a pattern, and I'll juggle it."</span>
      }
    </figcaption>
  </figure>
}

view Performance(pattern: Pattern, time: F64) {
  live balls = ball_positions(pattern, time)

  <Juggler left={hand_position(1, time)} right={hand_position(0, time)} gaze={center_of(@balls)}/>
  for color, ball in @balls key color {
    <Marble color={color} at={Point { ..ball, y: ball.y - 7.0 }} radius={7.0}/>
  }
}

fn center_of(balls: [Point]) -> Point {
  count = F64(balls.size)
  Point { x: balls.sum(ball => ball.x) / count, y: balls.sum(ball => ball.y) / count }
}

view Juggler(left: Point, right: Point, gaze: Point) {
  live sway = (right.y - left.y) * 0.22

  <ellipse class="shade" cy="62" rx="34" ry="5"/>
  <path class="legs" d="M-7 16 L-10 57 M7 16 L10 57"/>
  <path class="shoes" d="M-9 59 h-11 M9 59 h11"/>
  <g transform="rotate({@sway.to_fixed(1)} 0 20)">
    <path class="shirt" d="M-15 -24 Q0 -31 15 -24 L13 18 H-13 Z"/>
    <path class="stripes" d="M-14 -15 H14 M-14 -6 H14 M-13.5 3 H13.5 M-13 12 H13"/>
    <Head gaze={gaze}/>
    <path class="bow" d="M0 -27 l-8 -4 v8 l16 -8 v8 z"/>
  </g>
  <Arm side={-1.0} hand={left}/>
  <Arm side={1.0} hand={right}/>
}

// The eyes follow `gaze`.
view Head(gaze: Point) {
  live look = Point { x: (gaze.x / 10.0).clamp(-2.0, 2.0), y: (gaze.y / 25.0).clamp(-2.0, 0.0) }

  <circle class="skin" cy="-43" r="15"/>
  <g class="eyes"><circle cx="-5.5" cy="-46" r="4"/><circle cx="5.5" cy="-46" r="4"/></g>
  <g class="pupils" transform="translate({@look.svg()})">
    <circle cx="-5.5" cy="-46" r="2"/>
    <circle cx="5.5" cy="-46" r="2"/>
  </g>
  <path class="moustache" d="M-12 -40 q4 7 12 1 q8 6 12 -1"/>
  <circle class="nose" cy="-40.5" r="2.8"/>
  <path class="hat" d="M-19 -53 h38 v-3 h-7 q0 -16 -12 -16 t-12 16 h-7 z"/>
  <path class="hatband" d="M-12 -58 h24"/>
}

view Arm(side: F64, hand: Point) {
  live elbow = Point { x: side * 13.0 + hand.x * 0.33, y: 3.0 + hand.y * 0.3 }

  <path class="arm" d="M{side * 14.0} -21 L{@elbow.svg()} L{hand.svg()}"/>
  <circle class="skin" cx={hand.x} cy={hand.y} r="4.6"/>
}

// The scenery is much larger than the picture, so that it fills a frame of any shape.
view Scenery() {
  <rect class="backdrop" x="-700" y="-600" width="1400" height="700"/>
  <path class="beam" d="M0 -400 L112 62 H-112 Z"/>
  <rect class="boards" x="-700" y="48" width="1400" height="100"/>
  <ellipse class="pool" cy="62" rx="112" ry="12"/>
  for side in [-1, 1] {
    <g transform="scale({side} 1)">
      <path class="curtain" d="M700 -600 H118 V-300 Q112 -90 196 -22 Q172 20 168 66 H700 Z"/>
      <path
        class="folds"
        d="M146 -600 V-300 Q140 -100 203 -24 Q188 20 187 66 M176 -600 V-300 Q170 -100 211 -24 Q205 20 206 66"
      />
      <path class="cord" d="M194 -23 Q212 -14 240 -26"/>
    </g>
  }
}
