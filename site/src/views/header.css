header {
  grid-area: header;
  display: flex;
  flex-wrap: wrap;
  align-items: center;
  gap: 0.5rem 2rem;
}
h1 { display: flex; align-items: center; gap: 0.5rem; margin: 0; font-size: 1.35rem }
h1 :global(svg) { color: var(--banana-ink); width: 1.6rem; height: 1.6rem; flex: none }
dl { display: flex; gap: 2rem; margin: 0 }
dl div:first-child { min-width: 12rem }
dt { font-size: 0.75rem; color: var(--muted-foreground); font-weight: 400 }
dd { margin: 0; font-weight: 650; font-variant-numeric: tabular-nums; white-space: nowrap }
.menu { display: flex; margin-inline: auto -1.5rem }
.controls { display: flex; gap: 0.4rem }
#grow { min-width: 7rem }

@media (width < 76rem) {
  h1 { flex-basis: 100% }
}

/* On a phone, the buttons that move time stay under the thumb. */
@media (width < 60rem) {
  /* The rest of the page keeps this far from the window's foot, to be clear of their bar. */
  :global(:root) { --room-for-buttons: 4.5rem }

  header { gap: 0.3rem 1rem }
  dl { flex: 1; justify-content: space-between; gap: 1rem }
  .menu { margin-inline: -0.75rem 0 }
  .controls {
    position: fixed;
    inset: auto 0 0;
    z-index: 2;
    padding: 0.5rem 0.75rem;
    background: var(--card);
    border-top: 1px solid var(--border);
  }
  .controls > * { flex: 1 }
}
