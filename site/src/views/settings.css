.settings { display: flex; flex-wrap: wrap; gap: 0.75rem 1rem; align-items: end }
.setting { display: grid; gap: 0.25rem; justify-items: start }
.setting select { min-width: 7.5rem }

.tip { flex: 1 1 15rem; display: flex; align-items: center; gap: 0.5rem; margin: 0; font-size: 0.85rem; line-height: 1.3 }
.tip :global(svg) { flex: none; color: var(--beam) }

/* It keeps room for its longest wording, so that a change can't shift the picture during a drag. */
.room { display: grid; align-items: center }
.room::after { content: attr(data-longest); visibility: hidden }
.room > span, .room::after { grid-area: 1 / 1 }
