.ending { display: flex; flex-wrap: wrap; align-items: center; justify-content: space-between; gap: 0.6rem; border-color: var(--banana) }
h2 { margin: 0; font: 650 1.5rem var(--font-heading) }
p { margin: 0.2rem 0 0 }
