.guide { width: min(36rem, 100% - 2rem); max-width: none }
h2 { font: 650 1.4rem var(--font-heading); outline: none }
dl { display: block }
dt { margin-top: 0.6rem; font-weight: 650; color: var(--foreground) }
dd { margin: 0; color: var(--muted-foreground) }
