.timeline {
  display: block;
  width: 100%;
  mask-image: linear-gradient(to right, transparent, black 8%, black 97%, transparent);
}

text { text-anchor: middle; }
.now { stroke: var(--brass); stroke-width: 2; }
.caption { fill: var(--brass); font-size: 12px; }

.trip { fill: none; stroke: currentColor; stroke-width: 2.2; }
.trip.over { opacity: 0.35; }
.past { fill: var(--cream); }
.past.empty { fill: none; stroke: #6f8d90; }
.digit { fill: var(--cream); font: bold 17px var(--font-heading); }
.digit.clashed { fill: var(--booked); text-decoration: line-through; }

.coming > circle { fill: #06151a; stroke: #6f8d90; stroke-width: 1.5; }
.coming.clash > circle { stroke: var(--booked); stroke-width: 9; }

.aim { fill: none; stroke: var(--free); stroke-width: 2.5; }
.aim path { stroke-dasharray: 5 5; }
.aim.booked { stroke: var(--booked); }
