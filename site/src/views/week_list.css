/* The least height holds the heading, the tallest row, "More below" and the buttons. If the room beside
   the calendar is short of that, the list covers the calendar. It then has just that height, however few
   its rows, so that its buttons stay put. */
:global(.week-list) {
  --least-height: 17.5em;
  --shortfall: max(0px, var(--least-height) - var(--available-height));

  /* This is an "if". With no shortfall it comes to 0, and the list is as tall as its rows. Times 1000,
     even a fraction of a pixel is over the least height, so any shortfall gives just that height. */
  min-height: min(var(--least-height), 1000 * var(--shortfall));
}
:global(.week-list[data-side="bottom"]) { translate: 0 calc(-1 * var(--shortfall)) }

[role="group"] {
  display: flex;
  flex-direction: column;
  width: min(25rem, 100vw - 1.2rem);
  min-height: inherit;
  max-height: min(25rem, var(--available-height));
  padding: 0.5rem 0.75rem;
  background: var(--card);
  border: 1px solid var(--border);
  border-radius: 12px;
  box-shadow: 0 2px 14px #0005;
}

/* These buttons are on the calendar's side, so that they stay put as the list grows and shrinks. */
footer { display: flex; margin-inline: -0.4rem }
:global([data-side="bottom"]) footer { order: -1 }
.end { margin-inline-start: auto }

h3 { margin: 0; font: 650 1.05rem var(--font-heading); outline: none }
p { margin: 0 }
hgroup p, small { font-size: 0.78rem; color: var(--muted-foreground) }
.none { flex: auto; padding-block: 0.6rem 0.3rem }
.rows { flex: auto; margin: 0.4rem 0 0.2rem; overflow-y: auto; overscroll-behavior: contain; scroll-padding-bottom: 1.1rem }
ul { margin: 0; padding: 0; list-style: none }
li { margin: 0; border-top: 1px solid var(--border) }
.offer { display: flex; align-items: center; gap: 0.6rem; padding: 0.3rem 0.25rem; outline: none }
.offer:is(:hover, :focus-within) { background: var(--paper) }
.offer > div { flex: 1 }
small { display: block }
.too-small { padding: 0 0.25rem 0.3rem }

/* A phone shows no scroll bar. So this stays at the foot of the rows, until their last line covers it. */
.more {
  position: sticky;
  bottom: 0;
  display: flex;
  align-items: center;
  justify-content: center;
  gap: 0.2rem;
  height: 1.1rem;
  margin-top: -1.1rem;
  font-size: 0.78rem;
  font-weight: 650;
  background: var(--hollow);
}
:where(li:last-child > :last-child) { position: relative; z-index: 1; background: var(--card) }
