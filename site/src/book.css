.book { width: min(980px, 94vw); max-width: none; }

h3 { margin: 18px 0 8px; color: var(--brass); }
ul { display: grid; grid-template-columns: repeat(auto-fill, minmax(215px, 1fr)); gap: 10px; margin: 0; padding: 0; }

li {
  display: grid;
  grid-template-columns: 1fr auto;
  align-content: space-between;
  align-items: baseline;
  gap: 8px 4px;
  margin: 0;
  padding: 10px 12px;
  border: 1px solid #2a4a50;
  border-radius: 10px;
  background: var(--wall);
}

li.found { border-color: var(--brass); background: #1b3c3c; }
h4 { margin: 0; font: bold 0.95rem var(--font-heading); }
.digits { color: var(--brass); font: bold 0.95rem var(--font-heading); }

.worth { margin: 0; color: var(--faint); }

.worth, svg, .actions { grid-column: 1 / -1; }
svg { width: 100%; opacity: 0.45; }
.found svg { opacity: 1; }
path { fill: none; stroke: currentColor; stroke-width: 1.6; }

.actions, .stamp { display: flex; align-items: center; gap: 4px; }
.stamp { margin-left: auto; color: var(--free); font-size: 0.78rem; }

.try { max-width: 340px; }
.try ul { margin-top: 10px; }
#reason { margin: 0; color: var(--brass); }
#reason:not(:empty) { margin-top: 10px; }
