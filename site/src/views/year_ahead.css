.year-ahead {
  padding: 0.5rem 0.75rem 0.2rem;
  background: var(--card);
  border: 1px solid var(--border);
  border-radius: 12px;
}
header { display: flex; flex-wrap: wrap; align-items: baseline; justify-content: space-between; gap: 0 1rem }
h2 { margin: 0; font: 650 1.05rem var(--font-heading) }
header p { flex: 1 0 auto; margin: 0; font-size: 0.75rem; color: var(--muted-foreground) }
svg { display: block; width: 100%; overflow: visible }

.past { opacity: 0.45 }
.week:not(.past) { cursor: pointer }
.week :global(.outline) { stroke-width: 2 }

/* A month's name reaches under the next weeks. */
.week text { pointer-events: none }
.season { fill: #e3b15c }
.season.long_rains, .season.short_rains { fill: #63a7d6 }

text { font-size: 12px; fill: var(--muted-foreground) }
.now { stroke: var(--foreground); stroke-width: 1.5 }
.now-label { text-anchor: middle; fill: var(--foreground) }
.pin { pointer-events: none }
.pin path { stroke: var(--banana-ink); stroke-width: 1.5; stroke-dasharray: 3 2 }
.pin circle { fill: var(--banana); stroke-width: 2 }
.pin.lit circle { stroke: var(--foreground) }
.pin text { font-size: 11px; font-weight: 700; text-anchor: middle; fill: #2b1d05 }

@media (width < 36rem) {
  svg { margin-block: 0.8rem 0.5rem }
  text { font-size: 24px }
  .week text { translate: 0 10px }
  .pin :is(circle, text) { scale: 2; translate: 0 -26px }
}
