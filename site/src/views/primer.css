.primer {
  display: grid;
  grid-template-columns: repeat(auto-fit, minmax(min(18rem, 100%), 1fr));
  gap: 1rem 2.5rem;
  padding: 1rem 0.75rem 0;
}

h2 { margin: 0 0 0.4rem; color: var(--beam); font-size: 1rem }
p { margin: 0; color: var(--muted-foreground); line-height: 1.55 }
