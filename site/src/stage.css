.stage {
  position: relative;
  display: flex;
  flex-direction: column;
  margin: 0;
  overflow: hidden;
  border: 3px solid var(--brass-dark);
  border-radius: 16px 16px 10px 10px;
}

svg { display: block; width: 100%; min-height: 0; flex: 1 1 auto; }
path { stroke-linecap: round; stroke-linejoin: round; }

figcaption {
  display: grid;
  place-items: center;
  flex: none;
  min-height: 42px;
  margin: 0;
  padding: 0 8px;
  color: #3a1d0c;
  background: var(--cream);
  font: 1.2rem var(--font-heading);
  text-align: center;
}

.rosette {
  position: absolute;
  top: 10px;
  right: 10px;
  padding: 3px 10px;
  border-radius: 1rem;
  color: #082019;
  background: var(--free);
  font-weight: bold;
  rotate: 4deg;
}

.digits { margin-left: 0.4em; color: var(--paint); font-weight: bold; letter-spacing: 0.2em; }
.waiting { font-size: 0.95rem; font-style: italic; }

@media (prefers-reduced-motion: no-preference) {
  .placard, .rosette { animation: announce 0.7s ease-out; }
}

@keyframes announce { from { scale: 1.7; opacity: 0; } 50% { scale: 0.95; opacity: 1; } }

.backdrop { fill: #1d1b36; }
.beam { fill: #ffe9b3; opacity: 0.13; }
.boards { fill: #5d3a20; }
.pool { fill: #e2b070; opacity: 0.55; }
.curtain { fill: #a32a30; }
.folds { fill: none; stroke: #751a20; stroke-width: 6; }
.cord { fill: none; stroke: var(--brass); stroke-width: 5; }
.shade { fill: #0005; }

.legs { stroke: #2f7f8c; stroke-width: 11; }
.shoes { stroke: #21130c; stroke-width: 7; }
.shirt { fill: var(--cream); }
.stripes { stroke: #d8433f; stroke-width: 4; stroke-linecap: butt; }
.arm { fill: none; stroke: var(--cream); stroke-width: 6.5; }
.bow { fill: var(--brass); }
.skin { fill: #eeb48a; }
.eyes { fill: white; }
.pupils { fill: #21130c; }
.nose { fill: #e0604f; }
.moustache { fill: none; stroke: #3a1d0c; stroke-width: 2.6; }
.hat { fill: #2f7f8c; }
.hatband { stroke: var(--brass); stroke-width: 3; stroke-linecap: butt; }

@media (max-width: 760px) {
  figcaption { min-height: 30px; font-size: 0.8rem; line-height: 1.1; }
  .waiting { font-size: 0.75rem; }
  .digits { letter-spacing: normal; }
  .rosette { top: 4px; right: 4px; font-size: 0.65rem; }

  /* The wings are cropped, so that the juggler can be bigger. */
  svg { width: 150%; max-width: none; margin-left: -25%; }
}
