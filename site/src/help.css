.help { width: min(680px, 94vw); max-width: none; }
ol { margin: 10px 0; padding-left: 1.4em; }
li { margin-bottom: 8px; }
strong, li::marker { color: var(--brass); }
