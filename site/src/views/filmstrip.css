.heading { display: flex; align-items: center; justify-content: space-between; gap: 0.5rem }

.thumbnails { display: grid; grid-template-columns: repeat(auto-fill, minmax(6rem, 1fr)); gap: 8px; margin-block: 0.3rem }
.thumbnails button { position: relative; display: block; padding: 0; border-radius: 0 }
.thumbnails [aria-pressed="true"] { outline: 3px solid var(--beam) }

.thumbnails span {
  position: absolute;
  right: 0;
  bottom: 0;
  padding: 0 4px;
  background: var(--well);
  font: bold 0.7rem/1.4 var(--font-pixel);
}

.comparison {
  display: grid;
  grid-template-columns: repeat(2, minmax(0, 1fr));
  gap: 0.5rem 0.75rem;
  padding-top: 0.75rem;
  border-top: 1px solid var(--edge);
}

.direction { align-self: center; font: bold 0.85rem var(--font-pixel) }
.only-frame { display: grid; gap: 0.75rem; max-width: 42rem }
.only-frame .stack { --gap: 0.5rem; align-items: start; justify-items: start }

.still { position: relative; align-self: start }
.still svg { position: absolute; inset: 0; width: 100%; height: 100% }

.came-back h3 { color: var(--kept) }
.vanished h3 { color: var(--lost) }
.changes { display: flex; flex-wrap: wrap; gap: 0.4rem 1rem; min-height: 32px; margin: 0.3rem 0 0; padding: 0; list-style: none }
.changes li { display: flex; align-items: center; gap: 0.4rem; margin: 0; line-height: 1.15 }
.changes small { display: block; color: var(--muted-foreground) }
