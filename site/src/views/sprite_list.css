/* extra/sortable draws the items, so this sheet reaches them by :global. */
.sprite-list { gap: 0 }
.sprite-list > :global(li) { gap: 0; padding: 0; border: 0; background: var(--panel); box-shadow: none }

.sprite-row {
  flex: 1;
  display: flex;
  align-items: center;
  gap: 0.4rem;
  min-width: 0;
  padding: 2px 0 2px 4px;
  border-radius: 5px;
}

/* It's dashed so that it isn't taken for the row that the search is checking. */
.sprite-row:focus { outline: 2px dashed var(--ring); outline-offset: -2px }
.sprite-row.selected { box-shadow: inset 0 0 0 1px #fff8 }
.sprite-row.checking { background: #ffd86626; box-shadow: inset 0 0 0 2px var(--beam) }

.rank { flex: none; width: 2.4ch; text-align: center; color: var(--beam); font: 0.8rem var(--font-pixel) }
.rank.pinned { border-radius: 3px; background: var(--beam); color: var(--night) }
.who { flex: 1; display: flex; align-items: center; justify-content: start; gap: 0.5rem; min-width: 0 }

/* A name that hasn't room takes another line, since only its letter tells two of a kind apart. */
.name { line-height: 1.15; overflow-wrap: anywhere; text-align: start; white-space: normal }
.elsewhere .name { color: var(--muted-foreground) }

.verdict {
  flex: none;
  width: 4.4rem;
  padding-block: 2px;
  border-radius: 4px;
  color: var(--muted-foreground);
  font: 0.75rem var(--font-pixel);
  text-align: center;
}

.verdict.kept { background: var(--kept); color: var(--night); font-weight: bold }
.verdict.lost { background: var(--lost); color: var(--night); font-weight: bold }
.remove { color: var(--muted-foreground) }

/* A touch screen's text and buttons are larger, and this keeps the longest name to one line. */
@media (pointer: coarse) {
  .sprite-row, .who { gap: 0.25rem }
  .verdict { width: 4.1rem }
}
