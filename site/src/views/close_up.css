.layers {
  --zoom: 16px;
  --cursor-right: calc((var(--span) - 1 - var(--cursor)) * var(--zoom));

  position: relative;
  display: grid;
  gap: 4px;
  max-width: 22rem;
  margin-block: 0.3rem;
}

.layer { position: relative; display: flex; align-items: center; justify-content: space-between; height: var(--zoom) }
.layer-name { color: var(--muted-foreground); font-size: 0.8rem; white-space: nowrap }
.winner .layer-name { color: var(--beam); font-weight: bold }

.result { margin-top: 3px; padding-top: 7px; border-top: 1px solid var(--edge) }
.result .layer-name { color: var(--foreground) }
.result :global(.strip) { background: var(--well) }

.cursor, .winner::after {
  position: absolute;
  inset-block: 0;
  right: var(--cursor-right);
  width: var(--zoom);
}

.cursor { outline: 1px solid #fffc; outline-offset: 1px }
.winner::after { content: ""; z-index: 1; box-shadow: 0 0 0 1px #000, 0 0 0 4px var(--beam) }
