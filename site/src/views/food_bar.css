h3 { margin: 0 0 0.2rem; font: 400 0.78rem var(--font-sans); color: var(--muted-foreground) }
ul { display: flex; gap: 2px; margin: 0; padding: 0; list-style: none; border-radius: 6px; overflow: hidden }
li {
  position: relative;
  flex-basis: 0;
  min-width: 1.5rem;
  margin: 0;
  overflow: hidden;
  font-size: 0.72rem;
  font-weight: 650;
  line-height: 1.5rem;
  text-align: center;
  white-space: nowrap;
  color: #fff;
  background: #23632e;
}
li.fruiting { background: #8a2450 }
li.undecided { background: var(--banana); color: #2b1d05 }
li:focus-visible { outline: 2px solid currentColor; outline-offset: -3px }
