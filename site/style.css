@import "stet/look";

@palette { color: #2f7d3a; gray: warm }

:root {
  --font-heading: "Iowan Old Style", Charter, Georgia, serif;
  --font-size: 14px;
  --paper: light-dark(#faf5e6, #1a1813);
  --banana: #f2c527;
  --banana-ink: light-dark(#a87b00, #f2c527);
  --leaf: light-dark(#3d9142, #5cb560);
  --short: light-dark(#b3cf83, #5d7443);
  --beer: light-dark(#a1456b, #d57ba0);
  --hollow: light-dark(#ebe3cb, #35312a);
}

body { background: var(--paper) }

.game {
  display: grid;
  grid-template: "header header" auto "main side" minmax(0, 1fr) / minmax(0, 1fr) 25rem;
  gap: 0.6rem 1rem;
  max-width: 110rem;
  height: 100dvh;
  margin: auto;
  padding: 0.6rem 1rem 1rem;
}

main { grid-area: main; display: grid; grid-template-rows: minmax(0, 1fr) auto; gap: 0.6rem }
main > * { min-width: 0 }
