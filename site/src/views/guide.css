.guide { width: min(36rem, 100% - 2rem); max-width: none }
h2 { font: 650 1.4rem var(--font-heading); outline: none }
dl { display: block }
dt { margin-top: 0.6rem; font-weight: 650; color: var(--foreground) }
dd { margin: 0; color: var(--muted-foreground) }

.hint {
  position: absolute;
  inset: 0.6rem 0 auto;
  width: fit-content;
  max-width: min(34rem, 96%);
  margin: auto;
  padding: 0.35rem 0.9rem;
  text-align: center;
  text-wrap: balance;
  background: color-mix(in srgb, var(--card) 92%, transparent);
  border-radius: 9px;
  pointer-events: none;
}

@media (width < 36rem) {
  .hint { position: static; margin-top: 0.5rem }
}
