.toolbar { display: flex; align-items: center; gap: 6px 10px; min-height: 60px; }
h1 { margin: 0 auto 0 0; font-size: clamp(1rem, 2.2vw, 1.5rem); white-space: nowrap; }

.segmented { background: var(--panel); }
.segmented [aria-pressed="true"] { color: #3a1d0c; background: var(--brass); }

.found-count { color: var(--brass); font-weight: bold; }
.tools { display: flex; }
.tools button { color: var(--cream); font-size: 1.1rem; }
