.path-mark { position: absolute; inset: 0; width: 100%; height: 100%; pointer-events: none }
rect, path { fill: none; stroke: var(--path); stroke-width: 0.25 }
circle { fill: var(--path); stroke: var(--well); stroke-width: 0.2 }
