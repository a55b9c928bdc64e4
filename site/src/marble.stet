// The glass marbles, which look the same in the machine, on the timeline and in the juggler's
// hands.
import ./point { Point }

// `color` picks one of the classes in style.css.
pub view Marble(color: Int, at: Point, radius: F64) {
  <g class="marble color-{color}" transform="translate({at.svg()})">
    <circle r={radius} fill="currentColor"/>
    <circle r={radius} fill="url(#glass)"/>
  </g>
}

// The shading that all marbles share. One picture on the page has to draw this.
pub view Glass() {
  <radialGradient id="glass" cx="0.36" cy="0.3" r="0.75">
    <stop offset="0" stop-color="white" stop-opacity="0.95"/>
    <stop offset="0.22" stop-color="white" stop-opacity="0.2"/>
    <stop offset="0.6" stop-color="black" stop-opacity="0"/>
    <stop offset="1" stop-color="black" stop-opacity="0.45"/>
  </radialGradient>
}
