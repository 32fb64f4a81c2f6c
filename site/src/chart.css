.chart { display: block; width: 100%; height: var(--chart-height, 8.5rem); overflow: visible; }

text { font-size: 0.6875rem; font-variant-numeric: tabular-nums; dominant-baseline: central; }
.tick { fill: var(--muted-foreground); text-anchor: end; }

/* The two labels lean away from each other, so they stay apart when an outlier squeezes the scale. */
.limit { fill: var(--limit); font-weight: 600; }
.limit.upper { translate: 0 -0.5em; }
.limit.lower { translate: 0 0.5em; }

rect, .grid, .rail { shape-rendering: crispEdges; }
.grid { stroke: var(--border); opacity: 0.55; }
.settled { fill: var(--settled); }
.highlight { fill: var(--highlight); }

.series { color: var(--trace); }
.series[data-series="center"] { color: var(--center); }
.series[data-series="edge"] { color: var(--edge); }

.rail { stroke: var(--limit); stroke-dasharray: 5 4; }
.rail.middle { stroke: currentColor; stroke-dasharray: none; opacity: 0.5; }
.join { stroke: currentColor; stroke-width: 1.5; stroke-linecap: round; opacity: 0.7; }

circle { transform-box: fill-box; transform-origin: center; }
.dot { fill: currentColor; }
.dot.in_pattern { fill: var(--card); stroke: var(--pattern); stroke-width: 2; scale: 1.2; }
.dot.outlier { fill: var(--outlier); scale: 1.55; }
.halo { fill: var(--card); stroke: var(--foreground); stroke-width: 1.25; }

/* Provisional limits differ by more than color, which a printout may lose. */
.provisional .rail { stroke-width: 2; stroke-dasharray: 2 3; }
.provisional .rail:not(.middle) { stroke: var(--provisional); }
.provisional .limit { fill: var(--provisional); font-style: italic; }
.provisional .dot:not(.ordinary) { stroke: var(--provisional); stroke-width: 1.5; }

.dates { position: relative; height: 1.5rem; color: var(--muted-foreground); font-size: 0.75rem; }
.dates span { position: absolute; bottom: 0; translate: -50%; white-space: nowrap; }

@media (width < 40rem) {
  circle { transform: scale(0.7); }
  .dates span:nth-last-child(even) { display: none; }
}
