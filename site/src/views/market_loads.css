.market-loads { display: flex; flex-direction: column; justify-content: space-between; gap: 0.6rem }
.totals { display: flex; flex-wrap: wrap; gap: 0.4rem 2.5rem; margin: 0 }
dt { font-size: 0.78rem; font-weight: 400; color: var(--muted-foreground) }
dd { margin: 0; font: 650 1.45rem var(--font-heading) }
.years { display: grid; grid-template-columns: 3.6rem minmax(0, 1fr); align-items: center; gap: 0.45rem 0.4rem }
.years svg { display: block; width: 100% }
.months { grid-column: 2 }
.year { margin: 0; line-height: 1.25 }
.year span { display: block; font-size: 0.8rem; color: var(--muted-foreground) }
text { font-size: 11px; fill: var(--muted-foreground) }
.hollow { opacity: 0.35 }
.played { fill: var(--hollow) }

@media (width < 36rem) {
  text { font-size: 20px }
  .years .months { overflow: visible }
}
