@import "stet/look";

@palette { color: #ffd866; gray: cool }

:root {
  color-scheme: dark;
  --radius: 6px;
  --font-size: 14px;
  --font-pixel: ui-monospace, "SF Mono", "Cascadia Mono", "DejaVu Sans Mono", monospace;
  --font-heading: var(--font-pixel);

  /* Each of these means one thing, wherever it's used. */
  --beam: #ffd866;
  --kept: #7fe3b0;
  --lost: #ff6b81;
  --path: #7fe3f0;

  --night: #100d1e;
  --panel: #1a1630;
  --well: #0b0916;
  --edge: #312b52;
}

html, body { background: var(--night) }

dialog { background: var(--panel) }

main {
  --background: var(--night);
  --card: var(--panel);
  --popover: var(--panel);
  --muted: #272244;
  --secondary: #2b2650;
  --accent: #3d3568;
  --border: var(--edge);
  --muted-foreground: #a9a5c9;

  display: grid;
  grid-template-columns: minmax(0, 1fr);
  gap: 1rem;
  max-width: 1480px;
  margin-inline: auto;
  padding: 1rem clamp(0.75rem, 2vw, 1.5rem) 3rem;
  background: var(--night);
}

.caption {
  color: var(--muted-foreground);
  font: 0.7rem var(--font-pixel);
  letter-spacing: 0.08em;
  text-transform: uppercase;
}

.bitmap { display: block; width: 100%; image-rendering: pixelated }

.segmented { flex-wrap: wrap; background: var(--well); box-shadow: inset 0 0 0 1px var(--edge) }
.segmented [aria-pressed="true"] { background: #3d3568; color: #fff }

.bench {
  display: grid;
  grid-template: "search console inspector" / 20.75rem minmax(0, 1fr) 20.75rem;
  gap: 1rem;
  align-items: start;
}

.search { grid-area: search }
.inspector { grid-area: inspector; display: grid; gap: 1rem }

.panel {
  display: grid;
  grid-template-columns: minmax(0, 1fr);
  gap: 0.4rem;
  align-content: start;
  padding: 0.75rem;
  border: 1px solid var(--edge);
  border-radius: 10px;
  outline: none;
  background: var(--panel);
}

.panel h2 { display: flex; align-items: center; gap: 0.5rem; margin: 0; font-size: 1rem }
.hint { margin: 0; color: var(--muted-foreground); font-size: 0.85rem }

.number-badge {
  display: grid;
  place-items: center;
  width: 1.4rem;
  height: 1.4rem;
  border-radius: 3px;
  background: #3d3568;
  font-size: 0.8rem;
}

.console { grid-area: console; display: grid; gap: 0.6rem; align-content: start; min-width: 0 }
.console [role="tablist"] { flex-wrap: wrap; row-gap: 0 }
.console [role="tabpanel"] { margin: 0; padding: 0 }

.results { display: grid; grid-template-columns: minmax(0, 5fr) minmax(680px, 6fr); gap: 1rem }

@media (width < 1250px) {
  .results { grid-template-columns: minmax(0, 1fr) }
  .bench { grid-template: "search console" auto "search inspector" 1fr / 20.75rem minmax(0, 1fr) }
  .inspector { grid-template-columns: repeat(auto-fit, minmax(20rem, 1fr)) }
}

@media (width < 920px) {
  .bench { grid-template: "console console" "search inspector" / 1fr 1fr }
}

@media (width < 720px) {
  .bench { grid-template: "console" "search" "inspector" / minmax(0, 1fr) }
  .inspector { grid-template-columns: minmax(0, 1fr) }
}

/* In a touch screen's larger text, the scenes and the tabs would each take two lines. */
@media (width < 390px) {
  [aria-label="Scene"] button, .console [role="tab"] { font-size: 0.875rem }
}

/* This leaves room for the picture and its play buttons on a laptop. */
@media (width >= 1250px) and (height < 820px) {
  main { row-gap: 0.5rem; padding-top: 0.5rem }
  .console { gap: 0.35rem }
  .results { margin-top: 0.5rem }
}
