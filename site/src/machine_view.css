.machine { display: block; width: 100%; height: 100%; }

.route { fill: none; stroke: var(--free); stroke-width: 28; stroke-linejoin: round; opacity: 0.5; }
.route.booked { stroke: var(--booked); opacity: 0.65; }

.exit circle { fill: #12303a; stroke: var(--brass); stroke-width: 3; }
.exit text { fill: var(--cream); font: bold 26px var(--font-heading); text-anchor: middle; }
.exit path { stroke: var(--booked); stroke-width: 4; stroke-linecap: round; }
.exit.booked circle { stroke: var(--booked); }
.exit.current circle { fill: var(--free); stroke: white; r: 25px; }
.exit.current text { fill: #082019; }
.exit.current.booked circle { fill: var(--booked); }
.exit.current.booked path { stroke: white; }

.cue circle { fill: none; stroke: #ffe27a; stroke-width: 5; }
.cue path { fill: #ffe27a; stroke: #3a1d0c; stroke-width: 2; }
.cue text { fill: #ffe27a; stroke: #3a1d0c; stroke-width: 8; stroke-linejoin: round; paint-order: stroke; font: bold 40px var(--font-sans); text-anchor: middle; }

.intake { fill: #0a1c22; stroke: var(--brass); stroke-width: 5; }
.pulse { fill: var(--cream); }
.halo { fill: none; stroke: white; stroke-width: 3; }

.lamp { fill: #3d1115; stroke: var(--brass-dark); stroke-width: 1.5; transition: fill 0.2s; }
.lamp.lit { fill: #ffe27a; stroke: #fff6cf; }

.sparks { fill: none; stroke: #ffd27a; stroke-width: 4; stroke-linecap: round; }

@media (max-width: 760px) {
  .exit > * { scale: 1.25; }
  .cue circle { r: 34px; }
}
