.chart { display: grid; grid-template-columns: auto minmax(0, 1fr) 1.75rem fit-content(35%); row-gap: .5rem; margin-top: .5rem }
.ticks { display: grid; align-content: space-between; margin-block: -.5rem; margin-inline-end: .5rem; text-align: end }
.ticks small { line-height: 1rem }
.dates { display: flex; grid-column: 2; flex-wrap: wrap; justify-content: space-between; column-gap: .5rem }

/* The drawing is stretched to fit, so its words are outside it, and its strokes don't scale. */
svg { width: 100%; height: 100%; min-height: 16rem; contain: size; overflow: visible }
line, polyline { fill: none; vector-effect: non-scaling-stroke }
line { stroke: var(--line, var(--border)) }
polyline { stroke: var(--line); stroke-width: 1.75; stroke-linejoin: round }
polyline.chosen { stroke: var(--chart-1); stroke-width: 3.5 }

.joins line { opacity: .6 }
.line-names { display: grid; grid-auto-rows: 1fr }
.line-names button {
  align-self: center; padding: .125rem .375rem; border-inline-start: 3px solid var(--line); border-radius: 0;
  font-size: .85rem; line-height: 1.2; overflow-wrap: anywhere; text-align: start; white-space: normal;
}
.line-names button:hover { background: var(--muted) }
.line-names .own { font-weight: 700 }

/* Neighbors differ in color, and once the colors run out, the lines are dashed and then dotted. */
.color-0 { --line: var(--chart-2) }
.color-1 { --line: var(--chart-3) }
.color-2 { --line: var(--chart-4) }
.color-3 { --line: var(--chart-5) }
.color-4 { --line: var(--chart-6) }
.color-5 { --line: var(--chart-7) }
.color-6 { --line: var(--chart-8) }
.dash-1 { stroke-dasharray: 7 4 }
.dash-2 { stroke-dasharray: 2 3 }
.own { --line: var(--chart-1); stroke-dasharray: none }
