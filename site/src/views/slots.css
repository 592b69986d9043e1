.slots { --zoom: 8px; display: grid; gap: 3px; margin: 0; padding: 0; list-style: none }

.slots li {
  display: flex;
  align-items: center;
  gap: 0.5rem;
  height: 40px;
  margin: 0;
  padding-inline: 0.5rem;
  border: 1px solid #7fe3b055;
  border-radius: 6px;
  background: var(--well);
}

.slots .vacant { border: 1px dashed var(--edge); color: var(--muted-foreground) }
.slot-number { color: var(--kept); font: bold 0.8rem var(--font-pixel) }
.filled { flex: 1; display: flex; align-items: center; gap: 0.5rem; animation: arrive 180ms ease-out }
.holder { flex: 1; line-height: 1.15; white-space: nowrap }
.holder small { display: block; color: var(--muted-foreground); font-size: 0.75rem }
.turned-away { min-height: 2lh }
.turned-away.any { color: var(--lost) }

@keyframes arrive { from { translate: -10px } }

@media (prefers-reduced-motion) {
  .filled { animation: none }
}
