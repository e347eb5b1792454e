.top-ups { display: flex; align-items: baseline; gap: 0.6rem; font-size: 0.78rem }
strong { flex: none }
svg { display: inline-block; width: 0.8em; margin-inline-end: 0.3em }
ul { display: flex; flex-wrap: wrap; gap: 0 1.2rem; margin: 0; padding: 0; list-style: none }
li { margin: 0; color: var(--muted-foreground) }
.top-up-mark { fill: var(--banana); stroke: #2b1d05; stroke-width: 0.7 }
