.market-loads { display: flex; flex-direction: column; justify-content: space-between; gap: 0.6rem }
.totals { display: flex; flex-wrap: wrap; gap: 0.4rem 2.5rem; margin: 0 }
dt { font-size: 0.78rem; font-weight: 400; color: var(--muted-foreground) }
dd { margin: 0; font: 650 1.45rem var(--font-heading) }
.years { display: grid; grid-template-columns: 3.6rem minmax(0, 1fr); align-items: center; gap: 0.45rem 0.4rem }
.years svg { display: block; width: 100%; overflow: visible }
.months { grid-column: 2 }
.year { margin: 0; line-height: 1.25 }
.year span { display: block; font-size: 0.8rem; color: var(--muted-foreground) }
text { font-size: 11px; fill: var(--muted-foreground) }
.faint { opacity: 0.35 }
.ride :global(.outline) { stroke-width: 1.5; vector-effect: non-scaling-stroke }

/* The words stay in sight if the calendar is taller than the window, and their bar scrolls clear of them. */
.picked-week {
  position: sticky;
  bottom: 0;
  display: flex;
  flex-wrap: wrap;
  align-items: center;
  gap: 0 0.6rem;
  padding: 0.3rem;
  background: var(--paper);
  border: 1px solid var(--border);
  border-radius: 9px;
}
.picked-week p { flex: 1 1 18rem; margin: 0; padding-inline: 0.5rem; font-size: 0.85rem }
.ride { scroll-margin-bottom: 7rem }

@media (width < 60rem) {
  .market-loads { overflow: visible }
  .picked-week { bottom: var(--room-for-buttons) }
}

@media (width < 36rem) {
  text { font-size: 20px }
}
