.controls { display: grid; gap: 10px; }

.advice {
  display: flex;
  align-items: center;
  min-height: 3.9rem;
  margin: 0;
  padding: 6px 14px;
  border-left: 4px solid var(--brass);
  border-radius: 4px 10px 10px 4px;
  background: var(--panel);
  font-size: 1rem;
  line-height: 1.35;
}

.tone-good { border-color: var(--free); background: #11382f; }
.tone-bad { border-color: var(--booked); background: #431c1f; }

.figures { display: flex; margin: 0; text-align: center; }
.figures div { flex: 1; }
.figures .best { flex: 1.4; }
.best small { font-size: 0.7em; white-space: nowrap; }
dt { color: var(--faint); font-size: 0.72rem; letter-spacing: 0.1em; text-transform: uppercase; }
dd { margin: 0; font: bold 1.2rem var(--font-heading); font-variant-numeric: tabular-nums; }

.buttons { display: flex; gap: 10px; }
.buttons button { height: 58px; touch-action: manipulation; user-select: none; }

.big {
  flex: 1;
  padding-inline: 8px;
  border: 0;
  color: #3a1d0c;
  background: linear-gradient(#ffdf8e, #e3a63c);
  box-shadow: 0 4px 0 var(--brass-dark);
  font: bold 1.5rem var(--font-heading);
}

.big:active { translate: 0 3px; box-shadow: 0 1px 0 var(--brass-dark); }

kbd { padding: 1px 7px; border: 1px solid #3a1d0c66; color: inherit; background: none; font: 0.75rem var(--font-sans); }
@media (pointer: coarse), (max-width: 1200px) { kbd { display: none; } }

@media (max-width: 760px) {
  .controls { display: contents; }
  .advice { grid-area: advice; padding: 6px 10px; font-size: 0.9rem; }
  .figures { grid-area: figures; }
  dd { font-size: 1rem; }
  .buttons { grid-area: buttons; }
}

/* Where the page scrolls, the buttons stay in view. */
@media (max-width: 760px), (max-height: 600px) {
  .buttons { position: sticky; bottom: 0; padding: 4px 0 10px; background: var(--wall); }
}
