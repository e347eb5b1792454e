.hollow { fill: var(--hollow) }
.full { fill: var(--leaf); background: var(--leaf) }
.short { fill: var(--short); background: var(--short) }
.beer { fill: var(--beer); background: var(--beer) }
.cut { fill: #fff }
.gained { fill: var(--banana) }
.lost { fill: var(--card); stroke: var(--beer); stroke-dasharray: 2 1.5 }

/* It takes a press in the gap beside its bar too. Each calendar sets the width of its stroke. */
.outline { fill: transparent }
.outline.picked { stroke: var(--foreground) }

/* The focus shows on the bar, and not on the group around it. */
:global(g[data-tip]:focus) { outline: none }
:global(g:focus-visible) > .hollow { stroke: var(--foreground); stroke-width: 4 }

.legend { display: flex; flex-wrap: wrap; gap: 0 1rem; margin: 0; padding: 0; list-style: none }
.legend li { margin: 0; font-size: 0.75rem; color: var(--muted-foreground) }
.legend i { display: inline-block; width: 0.7em; height: 0.9em; margin-inline-end: 0.4em; border-radius: 2px }
.legend .dot { height: 0.7em; border: 2px solid var(--leaf); border-radius: 50%; background: #fff }
