aside {
  grid-area: side;
  display: flex;
  flex-direction: column;
  gap: 0.6rem;
  padding: 0.6rem 0.9rem 0.9rem;
  overflow-y: auto;
  background: var(--card);
  border: 1px solid var(--border);
  border-radius: 12px;
}
aside > :global(*) { flex: none }
header { display: flex; align-items: center }
hgroup { display: flex; flex: 1; flex-wrap: wrap; align-items: baseline; gap: 0 0.6rem }
h2 { margin: 0; font: 650 1.4rem var(--font-heading) }
hgroup p { margin: 0; font-size: 0.8rem; color: var(--muted-foreground) }

footer {
  display: flex;
  flex-wrap: wrap;
  align-items: center;
  justify-content: space-between;
  gap: 0.2rem;
  margin-top: auto;
  padding-top: 0.5rem;
  border-top: 1px solid var(--border);
}
footer p { width: 100%; margin: 0; font-size: 0.78rem; color: var(--muted-foreground) }
