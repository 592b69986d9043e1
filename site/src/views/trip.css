.trip { grid-column: 1 / -1; display: flex; flex-wrap: wrap; align-items: center; gap: 0.25rem 0.5rem }
.trip button { height: 24px; min-height: 0; padding-inline: 0.4rem; font-size: 0.8rem }
.whose { flex: 1 1 14rem; color: var(--muted-foreground); font-size: 0.8rem }

@media (pointer: coarse) and (width < 1250px) {
  .trip button { height: 36px }
}
