.notice {
  position: absolute;
  display: flex;
  flex-direction: column;
  align-items: center;
  gap: 14px;
  border: 2px solid var(--brass);
  border-radius: 14px;
  background: var(--panel);
}

/* At any size, the screw, its exits and the star keep out of the left 30% of the workbench. */
.paused { top: 4px; left: 0; gap: 2px; max-width: 30%; padding: 6px 8px 8px; }

.result { top: 45%; left: 50%; translate: -50% -50%; width: min(400px, 94%); padding: 22px; text-align: center; box-shadow: 0 10px 40px #000a; }
h2, p { margin: 0; }
h2 { font-size: 1.6rem; }
.tally { display: flex; flex-wrap: wrap; align-items: baseline; justify-content: center; gap: 0 14px; }
.total { color: var(--brass); font: bold 1.3rem var(--font-heading); }
.new-best { flex-basis: 100%; color: var(--free); font-weight: bold; }
ul { display: flex; flex-wrap: wrap; justify-content: center; gap: 6px; max-height: 6.5rem; margin: 0; padding: 0; overflow: auto; list-style: none; }
li { margin: 0; padding: 2px 10px; border-radius: 1rem; color: #3a1d0c; background: var(--cream); }
.digits { color: var(--paint); font-weight: bold; }

@media (max-width: 760px) {
  .paused { gap: 0; padding: 2px 4px 4px; border-radius: 10px; font-size: 0.8rem; }
  .paused button { padding-inline: 5px; font-size: inherit; }
  .result { top: 12px; z-index: 1; translate: -50%; gap: 8px; padding: 14px; }
  h2 { font-size: 1.25rem; }
}
