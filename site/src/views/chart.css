/* extra/data_table draws the cells, so this sheet reaches them by :global. */
.losses, .losses :global(th), .losses :global(td) { background: var(--panel) }
.losses :global(td) { padding-block: 3px }
.losses :global(:is(th, td)) { padding-inline: 0.5rem }
.losses :global(th), .losses :global(th *) { white-space: normal }
.losses :global(th button) { height: auto }

.cell { display: flex; align-items: center; gap: 0.5rem; white-space: nowrap }
.figure, .never { font: 0.8rem var(--font-pixel); text-align: end; white-space: nowrap }
.often { width: 10ch }
.total { width: 4ch }
.never { color: var(--muted-foreground) }
.never.some, .always { color: var(--lost); font-weight: bold }

.bar { display: block; background: var(--lost) }
.track { flex: 1; min-width: 2rem; height: 14px; background: var(--well) }
.track .bar { height: 100% }

.by-frame { flex: 1; display: flex; gap: 2px; min-width: 6rem; height: 26px }
.frame { flex: 1; display: flex; align-items: end; background: var(--well) }
.frame .bar { width: 100% }
.frame.present:not(:only-child) { outline: 1px solid var(--beam) }

@media (width < 720px) {
  .losses :global(:is(th, td)) { padding-inline: 3px; font-size: 0.75rem }
  .losses :global(th button) { flex-direction: column; gap: 0; margin-inline: 0; padding-inline: 0 }

  /* There's little room between the last columns, and a 2 beside "0 rows" would read as "20 rows". */
  .losses :global(:is(th, td):nth-last-child(-n + 3)) { border-inline-start: 1px solid #5a5290; text-align: center }

  .cell { flex-direction: column; align-items: stretch; gap: 1px; font-size: 0.75rem }
  .sprite { white-space: normal }
  .figure { width: auto }
  .figure, .never { font-size: 0.7rem; white-space: normal }
  .track { flex: none; min-width: 0 }
  .by-frame { flex: none; gap: 1px; min-width: 4rem }
}
