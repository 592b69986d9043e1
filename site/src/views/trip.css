.trip { flex: 1 1 20rem; display: flex; flex-wrap: wrap; align-items: center; gap: 0.25rem 0.5rem }
.trip .caption { line-height: 34px }
.trip button { height: 24px; min-height: 0; padding-inline: 0.4rem; font-size: 0.8rem }
.whose { flex: 1 1 9.5rem; color: var(--muted-foreground); font-size: 0.8rem; line-height: 1.25 }
.place { white-space: nowrap }

@media (pointer: coarse) and (width < 1250px) {
  .trip button { height: 36px }
}
