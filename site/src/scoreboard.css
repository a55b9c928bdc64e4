.scoreboard {
  display: grid;
  grid-template-columns: 4.5rem minmax(0, 1fr);
  gap: 12px;
  margin: 0;
  padding: 4px 14px;
  border-radius: 10px;
  background: var(--panel);
}

.request { text-align: end; }
dt { color: var(--faint); font-size: 0.72rem; letter-spacing: 0.1em; text-transform: uppercase; }
dd { margin: 0; font: bold 1.2rem var(--font-heading); font-variant-numeric: tabular-nums; }
.score dd, .digits { color: var(--brass); }
.tick { margin-left: 0.3em; color: var(--free); line-height: 1; }

@media (max-width: 760px) {
  .scoreboard { grid-area: scoreboard; padding: 2px 10px; }
  dd { font-size: 1rem; }
}
