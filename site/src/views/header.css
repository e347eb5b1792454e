header {
  grid-area: header;
  display: flex;
  flex-wrap: wrap;
  align-items: center;
  gap: 0.5rem 2rem;
}
h1 { display: flex; align-items: center; gap: 0.5rem; margin: 0; font-size: 1.35rem }
h1 :global(svg) { color: var(--banana-ink); width: 1.6rem; height: 1.6rem; flex: none }
dl { display: flex; gap: 2rem; margin: 0 }
dl div:first-child { min-width: 12rem }
dt { font-size: 0.75rem; color: var(--muted-foreground); font-weight: 400 }
dd { margin: 0; font-weight: 650; font-variant-numeric: tabular-nums; white-space: nowrap }
.controls { display: flex; gap: 0.4rem; margin-inline-start: auto }
#grow { min-width: 7rem }
