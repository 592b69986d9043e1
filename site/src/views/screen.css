.screen-bar { display: flex; flex-wrap: wrap; align-items: center; justify-content: space-between; gap: 0.25rem 1rem }

/* Its width is fixed, so that a longer count can't wrap the bar and shift the picture during a drag. */
.lost-rows { width: 24ch; margin: 0; color: var(--lost); font: bold 0.82rem var(--font-pixel); white-space: nowrap }
.lost-rows.none { color: var(--kept) }

.monitor {
  display: grid;
  grid-template-columns: 1fr clamp(28px, 7%, 54px);
  gap: 6px 8px;
  padding: 10px 10px 6px;
  border-radius: 12px;
  background: var(--well);
  box-shadow: inset 0 0 0 1px var(--edge), 0 0 60px -20px #6b4a9c;
}

.legend {
  grid-column: 1 / -1;
  display: flex;
  flex-wrap: wrap;
  align-items: center;
  justify-content: space-between;
  gap: 0 1rem;
  min-height: 1.6rem;
  color: var(--muted-foreground);
  font-size: 0.85rem;
}

.legend label { color: inherit; font: inherit }
.legend .kept { color: var(--kept) }
.legend .lost { color: var(--lost) }

.selection { grid-column: 1 / -1; display: flex; flex-wrap: wrap; align-items: start; gap: 0.25rem 0.75rem }

.glass, .gutter { position: relative }
.overlay { position: absolute; inset: 0; width: 100%; height: 100% }

.veil { fill: var(--well); opacity: 0.8 }
.beam-line { stroke: var(--beam); stroke-width: 0.18; opacity: 0.8 }
.beam-pixel { fill: none; stroke: #fff; stroke-width: 0.45; filter: drop-shadow(0 0 0.6px #000) }
