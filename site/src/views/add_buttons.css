.cast { display: grid; grid-template-columns: repeat(6, 1fr); gap: 0.35rem; justify-items: center; margin-bottom: 0.2rem }
.cast .caption { grid-column: 1 / -1; justify-self: start }
.cast button { display: flex; width: auto; border-radius: 4px }
.cast button:hover:enabled { outline: 2px solid var(--beam) }
.cast button:disabled { opacity: 0.35 }
