svg { flex: none; width: var(--drawing-width, 6rem) }
path { fill: none; stroke: var(--tone); stroke-linecap: round; stroke-linejoin: round }
.legs, .arms { stroke-width: 6.5 }
.slats { stroke-width: 10; stroke-linecap: butt }
.rungs, .spindles { stroke-width: 3.5 }
.seat { stroke-width: 4; fill: color-mix(in srgb, var(--tone) 45%, var(--card)) }
.untracked { --tone: light-dark(#d9c7a3, #5d5240) }
.missing { --tone: light-dark(#a09683, #857b69); stroke-width: 3; stroke-linecap: round; stroke-dasharray: 0.1 6 }
