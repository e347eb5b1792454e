p { margin: 0 }
#question { display: flex; align-items: center; justify-content: space-between; gap: 0.6rem; outline: none }
#question button { flex: none }
.prompt { color: var(--muted-foreground) }
.prompt.waiting { font: 650 1.05rem var(--font-heading); color: var(--foreground) }
.stems { display: grid; gap: 0.4rem; margin: 0; padding: 0; list-style: none; outline: none }
li { margin: 0; align-items: center; gap: 0.25rem 0.6rem }

.shoot-card {
  display: grid;
  grid-template-columns: auto 1fr;
  padding: 0.45rem 0.6rem;
  background: var(--card);
  border: 1px solid var(--border);
  border-radius: 9px;
}
.shoot-card:is(:hover, :focus-within) { border-color: var(--banana-ink); background: var(--paper) }
.shoot-card .buttons { grid-column: 1 / -1 }
.ground { font-size: 0.78rem; color: var(--muted-foreground) }
.rival { font-size: 0.78rem; color: var(--beer) }
.buttons { display: flex; flex-wrap: wrap; align-items: center; gap: 0.1rem }

.settled { display: flex; flex-wrap: wrap; font-size: 0.8rem }
.settled p { flex: 1 }
.settled .buttons { flex-wrap: nowrap }

.tag {
  display: grid;
  flex: none;
  place-items: center;
  width: 2.1rem;
  height: 2.1rem;
  border-radius: 50%;
  font-size: 0.82rem;
  color: #fff;
  background: #23632e;
}
.settled .tag { width: 1.8rem; height: 1.8rem; font-size: 0.72rem }
.tag.fruiting { background: #8a2450 }
.tag.undecided { background: var(--banana); color: #2b1d05 }

.weight { white-space: nowrap }
