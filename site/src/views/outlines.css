.inside { fill: var(--well); opacity: 0.4 }
.edge { fill: none; stroke: var(--lost); stroke-width: 0.3; stroke-linecap: square }
