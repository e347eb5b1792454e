@import "stet/look";

@palette { color: #2f7d3a; gray: warm }

:root {
  --font-heading: "Iowan Old Style", Charter, Georgia, serif;
  --font-size: 14px;
  --paper: light-dark(#faf5e6, #1a1813);
  --banana: #f2c527;
  --banana-ink: light-dark(#a87b00, #f2c527);
  --leaf: light-dark(#3d9142, #5cb560);
  --short: light-dark(#b3cf83, #5d7443);
  --beer: light-dark(#a1456b, #d57ba0);
  --hollow: light-dark(#ebe3cb, #35312a);
}

body { background: var(--paper) }

.game {
  display: grid;
  grid-template: "header header" auto "main side" minmax(0, 1fr) / minmax(0, 1fr) 25rem;
  gap: 0.6rem 1rem;

  /* Past this width, the hillside would be too short to fill its column. */
  max-width: max(78rem, (100dvh - 10rem) * 1.34 + 28rem);
  height: 100dvh;
  min-height: 40rem;
  margin: auto;
  padding: 0.6rem 1rem 1rem;
}

main { grid-area: main; display: grid; grid-template-rows: minmax(0, 1fr) auto; gap: 0.6rem }
main > * { min-width: 0 }

.pictures { display: grid; grid-template-rows: auto minmax(0, 1fr); gap: 0.5rem }
.pictures > * { min-width: 0; margin: 0 }
.pictures [role="tabpanel"] { min-height: 0; padding: 0 }

.sheet {
  height: 100%;
  padding: 0.8rem 1rem;
  overflow: auto;
  background: var(--card);
  border: 1px solid var(--border);
  border-radius: 12px;
}

/* A narrow window gets one column, which scrolls. */
@media (width < 60rem) {
  .game {
    grid-template: "header" "main" "side" / minmax(0, 1fr);
    height: auto;
    min-height: 0;
    padding: 0.6rem 0.6rem var(--room-for-buttons);
  }
  main, .pictures { grid-template-rows: auto auto }
  .sheet { height: auto; padding-inline: 0.6rem }

  /* Scrolling to a choice leaves room for its clump's name above, and header.css's buttons below. */
  :root {
    --room-for-name: 3.5rem;
    scroll-padding-block: var(--room-for-name) var(--room-for-buttons);
  }
}

/* On a phone, the choice comes straight after the hillside, and then what helps in making it. */
@media (width < 36rem) {
  .game { display: flex; flex-direction: column }
  .game > :is(main, aside) { display: contents }
  .year-ahead { order: 1 }
  aside > :is(.close-up, .food, footer) { order: 2 }
}
