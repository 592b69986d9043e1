.demand { position: absolute; inset: 0; width: 100%; height: 100% }
.current { fill: var(--beam); opacity: 0.55 }
.kept { fill: var(--kept); opacity: 0.75 }
.lost { fill: var(--lost) }
.limit { stroke: var(--muted-foreground); stroke-dasharray: 2 3; vector-effect: non-scaling-stroke }
