.chart { display: grid; grid-template-columns: auto minmax(0, 1fr); gap: .5rem; margin-top: .5rem }
.ticks { display: grid; align-content: space-between; margin-block: -.5rem; text-align: end }
.ticks small { line-height: 1rem }
.dates { display: flex; grid-column: 2; justify-content: space-between }

/* The drawing is stretched to fit, so its words are outside it, and its strokes don't scale. */
svg { width: 100%; height: 16rem; overflow: visible }
line, polyline { fill: none; vector-effect: non-scaling-stroke }
line { stroke: var(--border) }
polyline { stroke: var(--input); stroke-width: 1.5; stroke-linejoin: round; opacity: .7 }
polyline.chosen { stroke: var(--chart-1); stroke-width: 3.5; opacity: 1 }

.key { width: 1.25rem; border-top: 2px solid var(--input) }
.key.chosen { border-top: 4px solid var(--chart-1) }
