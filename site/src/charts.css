.charts { display: flex; flex-wrap: wrap; gap: 1rem }
figure { margin: 0; min-width: 0 }
.curve { flex: 3 1 26rem }
.close-up { flex: 2 1 20rem }
figcaption { display: flex; flex-wrap: wrap; justify-content: space-between; align-items: baseline; gap: 0 1rem; color: inherit }

/* The axes' words hang outside the drawing, in this padding. */
.frame { height: 16rem; padding: 1.25rem 1.25rem 1.75rem 4rem }
svg { display: block; width: 100%; height: 100%; overflow: visible }

text { font-size: 0.75rem; fill: var(--muted-foreground); font-variant-numeric: tabular-nums }
.weight { text-anchor: end }
.day { text-anchor: middle }
.grid { stroke: var(--border) }
.band { fill: var(--dry); fill-opacity: 0.16; stroke: var(--dry); stroke-opacity: 0.5; stroke-dasharray: 4 3 }
polyline { fill: none; stroke: var(--tone); stroke-width: 2; stroke-linejoin: round; stroke-linecap: round; vector-effect: non-scaling-stroke }
circle { fill: var(--card); stroke: var(--tone); stroke-width: 2 }
circle:nth-last-of-type(-n + 3) { fill: var(--tone) }

.sparkline { display: block; flex: none; width: 4.5rem; height: 1.75rem }
