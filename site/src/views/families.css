.families { display: grid; grid-template: minmax(0, 1fr) / minmax(0, 23rem) minmax(17rem, 1fr); gap: 1.25rem }
.yields { max-height: 100% }
.family { display: flex; flex-direction: column; gap: 0.4rem; min-height: 0 }
h2 { margin: 0; font: 650 1.05rem var(--font-heading) }
.tree { flex: 1; min-height: 0 }
.family :global(.top-ups) { flex: none; max-height: 30%; overflow-y: auto }
.lineage { margin: 0; padding-top: 0.4rem; border-top: 1px solid var(--border); font-size: 0.85rem }

/* Where it's narrow, a bunch's story takes two lines, so that none of it is cut off. */
.member { display: flex; flex: 1; align-items: center; justify-content: space-between; gap: 0.5rem }
.member small { font-size: 0.8rem; line-height: 1.05; text-align: end; white-space: normal; color: var(--muted-foreground) }

/* A family runs to some twenty generations, so each is indented only a little. */
.tree :global([role="treeitem"]) { padding-inline-start: calc(var(--depth) * 0.5rem) }
.tree :global([role="treeitem"] > *) { --depth: 0 }
.yields :global(:is(table, thead, th, tr)) { --background: var(--card) }
.yields :global(tr:not(:has([aria-current="true"]))) { --row-background: var(--card) }

@media (width < 72rem) {
  .families { grid-template: 18rem 24rem / minmax(0, 1fr) }
}

@media (width < 36rem) {
  .tree :global([role="treeitem"]) { padding-inline-start: calc(var(--depth) * 0.25rem) }
}
