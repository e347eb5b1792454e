[role="group"] {
  display: flex;
  flex-direction: column;
  width: min(25rem, 100vw - 1.2rem);
  max-height: min(25rem, var(--available-height));
  padding: 0.5rem 0.75rem;
  background: var(--card);
  border: 1px solid var(--border);
  border-radius: 12px;
  box-shadow: 0 2px 14px #0005;
}

/* These buttons are on the calendar's side, so that they stay put as the list grows and shrinks. */
footer { display: flex; margin-inline: -0.4rem }
:global([data-side="bottom"]) footer { order: -1 }
.end { margin-inline-start: auto }

h3 { margin: 0; font: 650 1.05rem var(--font-heading); outline: none }
p { margin: 0 }
hgroup p, small { font-size: 0.78rem; color: var(--muted-foreground) }
.none { padding-block: 0.6rem 0.3rem }
ul { margin: 0.4rem 0 0.2rem; padding: 0; overflow-y: auto; list-style: none }
li { margin: 0; border-top: 1px solid var(--border) }
.offer { display: flex; align-items: center; gap: 0.6rem; padding: 0.3rem 0.25rem; outline: none }
.offer:is(:hover, :focus-within) { background: var(--paper) }
.offer > div { flex: 1 }
small { display: block }
.too-small { padding: 0 0.25rem 0.3rem }
