.notice {
  position: absolute;
  left: 50%;
  translate: -50%;
  display: flex;
  align-items: center;
  gap: 14px;
  border: 2px solid var(--brass);
  border-radius: 14px;
  background: var(--panel);
  box-shadow: 0 10px 40px #000a;
}

.paused { top: 4px; padding: 8px 8px 8px 18px; }

.result { top: 45%; translate: -50% -50%; flex-direction: column; width: min(400px, 94%); padding: 22px; text-align: center; }
h2, p { margin: 0; }
h2 { font-size: 1.6rem; }
.tally { display: flex; flex-wrap: wrap; align-items: baseline; justify-content: center; gap: 0 14px; }
.total { color: var(--brass); font: bold 1.3rem var(--font-heading); }
.new-best { flex-basis: 100%; color: var(--free); font-weight: bold; }
ul { display: flex; flex-wrap: wrap; justify-content: center; gap: 6px; max-height: 6.5rem; margin: 0; padding: 0; overflow: auto; list-style: none; }
li { margin: 0; padding: 2px 10px; border-radius: 1rem; color: #3a1d0c; background: var(--cream); }
.digits { color: var(--paint); font-weight: bold; }

@media (max-width: 760px) {
  .result { top: 12px; z-index: 1; translate: -50%; gap: 8px; padding: 14px; }
  h2 { font-size: 1.25rem; }
}
