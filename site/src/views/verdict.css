.verdict { margin-inline-start: auto; font-size: 0.8rem; color: var(--muted-foreground) }
.verdict.good { font-weight: 650; color: var(--success) }
.verdict:is(.glut, .loss) { color: var(--beer) }
