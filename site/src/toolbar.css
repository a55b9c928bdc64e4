.toolbar { display: flex; align-items: center; gap: 6px 10px; min-height: 60px; }
h1 { margin: 0 auto 0 0; font-size: clamp(1rem, 2.2vw, 1.5rem); white-space: nowrap; }

.segmented { background: var(--panel); }
.segmented [aria-pressed="true"] { color: #3a1d0c; background: var(--brass); }

.found-count { color: var(--brass); font-weight: bold; }
.tools { display: flex; }
.tools button { color: var(--cream); font-size: 1.1rem; }

@media (max-width: 960px) {
  .words { display: none; }
}

@media (max-width: 760px) {
  .toolbar { display: grid; grid-template: "title tools tools" "pace pace book" / minmax(0, 1fr) auto auto; gap: 2px 6px; padding-top: 2px; }
  h1 { grid-area: title; font-size: min(4.1vw, 1.3rem); }
  .tools { grid-area: tools; justify-content: end; }
  .tools button { width: 36px; min-width: 0; }
  .segmented { grid-area: pace; min-width: 0; }
  .segmented button { flex: 1; min-width: 0; padding-inline: 0; }
  .book-button { grid-area: book; }
}
