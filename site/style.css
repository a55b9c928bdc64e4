@import "stet/look";

@palette { color: #e8b04a }

:root {
  color-scheme: dark;
  --font-heading: "Iowan Old Style", "Palatino Linotype", Palatino, "DejaVu Serif", serif;
  --radius: 10px;

  --wall: #10292f;
  --panel: #0b1e23;
  --cream: #f7ecd4;
  --faint: #a5bfc0;
  --brass: #e8b85a;
  --brass-dark: #94692a;
  --wood: #c98f52;
  --groove: #53341d;
  --paint: #8f2629;
  --free: #5fe0a6;
  --booked: #ff5d55;
}

body {
  margin: 0;
  min-height: 100dvh;
  color: var(--cream);
  background: radial-gradient(ellipse at 32% 45%, #1f4a50, var(--wall) 65%) fixed var(--wall);
}

button:where(:not(.ghost, .primary, .danger, .segmented > *)) { background: #24484e; }
button:where(:not(.ghost, .primary, .danger, .segmented > *):hover) { background: #2c565d; }

.color-0 { color: #ff6a4d; }
.color-1 { color: #4db5ff; }
.color-2 { color: #ffd23e; }
.color-3 { color: #b98cff; }
.color-4 { color: #7ddc4f; }
.color-5 { color: #ff8fc8; }
.color-6 { color: #3fe0d8; }
.color-7 { color: #f4f1ea; }
.color-8 { color: #6677ff; }

.engraving { fill: #f3c98b; font: bold 12px var(--font-sans); letter-spacing: 3px; text-anchor: middle; }

.page { max-width: 1400px; margin: auto; padding: 0 20px; }
h1, h2, h3 { font-family: var(--font-heading); }

main {
  display: grid;
  grid-template:
    "machine stage" minmax(0, 1fr)
    "machine timeline" auto
    "machine controls" auto / minmax(0, 1fr) clamp(320px, 36%, 500px);
  gap: 8px 20px;
  height: clamp(540px, 100dvh - 76px, 800px);
}

.workbench { grid-area: machine; position: relative; min-height: 0; }
.tappable { height: 100%; touch-action: manipulation; user-select: none; -webkit-tap-highlight-color: transparent; }

/* A touch that counts as it lands mustn't go on to scroll the page. */
.tappable.takes-presses, #tip:enabled { touch-action: none; }

.stage { grid-area: stage; }
.timeline { grid-area: timeline; }
.controls { grid-area: controls; }

dialog { color: var(--cream); background: var(--panel); border: 2px solid var(--brass-dark); }
dialog > header { display: flex; flex-wrap: nowrap; align-items: start; justify-content: space-between; }
dialog hgroup p { color: var(--faint); }

/* On a phone that is held sideways, the machine stays whole and in view while the rest scrolls. */
@media (max-height: 600px) and (min-width: 761px) {
  main {
    grid-template-areas: "machine stage" "machine controls" "machine timeline";
    grid-template-rows: max(130px, 100dvh - 260px) auto auto;
    height: auto;
  }

  .workbench { position: sticky; top: 0; height: calc(100dvh - 64px); }
}

@media (max-width: 760px) {
  .page { max-width: 560px; padding: 0 10px; }

  main {
    grid-template:
      "machine machine" auto
      "scoreboard scoreboard" auto
      "stage advice" 156px
      "timeline timeline" auto
      "figures figures" auto
      "buttons buttons" auto / minmax(0, 1fr) minmax(0, 1fr);
    gap: 4px 8px;
    height: auto;
  }

  /* The machine has to fit between the toolbar and the buttons. */
  .workbench { width: 100%; aspect-ratio: 820 / 696; max-height: calc(100dvh - 148px); }
}

/* A small phone that is held sideways has the rest beside the machine too. */
@media (max-height: 600px) and (560px <= width <= 760px) {
  .page { max-width: none; }

  main {
    grid-template:
      "machine stage" max(100px, 100dvh - 280px)
      "machine scoreboard" auto
      "machine advice" auto
      "machine figures" auto
      "machine timeline" auto
      "machine buttons" auto / minmax(0, 1fr) minmax(0, 1fr);
    margin-top: 4px;
  }

  .workbench { position: sticky; top: 0; aspect-ratio: auto; height: calc(100dvh - 76px); max-height: none; }
}
