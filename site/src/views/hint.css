.hint {
  position: absolute;
  inset: 0.6rem 0 auto;
  width: fit-content;
  max-width: min(34rem, 96%);
  margin: auto;
  padding: 0.35rem 0.9rem;
  text-align: center;
  text-wrap: balance;
  background: color-mix(in srgb, var(--card) 92%, transparent);
  border-radius: 9px;
  pointer-events: none;
}

@media (width < 36rem) {
  .hint { position: static; margin-top: 0.5rem }
}
