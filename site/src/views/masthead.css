.masthead { display: flex; flex-wrap: wrap; justify-content: space-between; gap: 0.5rem 1rem }
.masthead h1 { font-size: clamp(1.35rem, 4vw, 1.8rem); letter-spacing: -0.03em }

/* The word has lost a few of its own rows. */
.flicker {
  color: var(--beam);
  mask: linear-gradient(#000 40%, #0002 0 45%, #000 0 58%, #0002 0 63%, #000 0);
}
