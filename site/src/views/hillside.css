/* The picture is as large as fits, and keeps its shape so that the pointer maps onto the plot. */
.stage { container-type: size; height: 100%; display: grid; place-items: center }
.frame { position: relative; width: min(100cqw, 100cqh * 12 / 7) }
.hillside { display: block; width: 100%; border-radius: 12px; user-select: none }
.trail {
  fill: none;
  stroke: #fff6dc;
  stroke-width: 9;
  stroke-dasharray: 0 22;
  stroke-linecap: round;
  opacity: 0.8;
}
.reach { fill: #fff; fill-opacity: 0.12; stroke: #fff; stroke-width: 5 }

.plant-area { fill: transparent; cursor: pointer }
.marker { cursor: pointer; outline: none }
.marker rect { fill: #2a160c; fill-opacity: 0.6; stroke-width: 3 }
.marker text { font-size: 15px; font-weight: 650; text-anchor: middle; fill: #fff }
.marker:is(:hover, .hovered, [aria-pressed="true"]) rect { fill-opacity: 1; stroke: #fff }
.marker:focus-visible rect { stroke: #53c7ff; stroke-width: 5 }
.marker.waiting rect { fill: var(--banana); fill-opacity: 1 }
.marker.waiting text { fill: #2b1d05 }
.marker.helped rect { fill: #17557d; fill-opacity: 0.85 }

@media (width < 60rem) {
  .stage { container-type: normal; height: auto }
  .frame { width: 100% }
}

/* There's room on a phone for only the names that matter now, drawn larger. */
@media (width < 36rem) {
  .marker :is(rect, text) { scale: 1.9; translate: 0 -12px }
  .marker:not(.waiting, [aria-pressed="true"]) :is(rect, text) { opacity: 0; pointer-events: none }
}
