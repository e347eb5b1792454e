.wanderings { display: flex; flex-direction: column; gap: 0.3rem; padding-block: 0.5rem }
.paper { position: relative; flex: 1; min-height: 0 }
.paper :global(.zoomable-frame) { background: none }
svg { display: block; width: 100%; height: 100% }
label { display: flex; align-items: center; gap: 0.5rem }
label span { flex: none; width: 8rem }
input { flex: 1 }
p { margin: 0; font-size: 0.75rem; color: var(--muted-foreground) }

.plot { fill: var(--paper); stroke: var(--leaf); stroke-width: 6 }
.contours { fill: none; stroke: var(--hollow); stroke-width: 5 }
.ruler { fill: none; stroke: var(--muted-foreground); stroke-width: 4 }
.note { font-size: 34px; fill: var(--muted-foreground) }

.trail, .name, .leader {
  color: light-dark(oklch(0.52 0.15 var(--hue)), oklch(0.78 0.13 var(--hue)));
  fill: currentColor;
  stroke-linecap: round;
  stroke-linejoin: round;
}
.trail :is(polyline, path) { fill: none; stroke: currentColor; stroke-width: 9 }
.trail.selected polyline { stroke-width: 18 }
.trail.ended { opacity: 0.65 }
.trail .carried { stroke-width: 3; stroke-dasharray: 14 16; opacity: 0.55 }
.start { fill: var(--paper); stroke: currentColor; stroke-width: 8 }
.leader { stroke: currentColor; stroke-width: 4; stroke-dasharray: 0 9 }
.name {
  font: italic 600 38px var(--font-heading);
  text-anchor: middle;
  dominant-baseline: central;
  stroke: var(--paper);
  stroke-width: 10;
  paint-order: stroke;
}

@media (width < 60rem) {
  .paper { flex: none; aspect-ratio: 4 / 3 }
}
