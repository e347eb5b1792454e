/* The picture is as large as fits, and keeps its shape so that the pointer maps onto the plot. */
.stage { container-type: size; height: 100%; display: grid; place-items: center }
.frame { position: relative; width: min(100cqw, 100cqh * 12 / 7) }
.hillside { display: block; width: 100%; border-radius: 12px; user-select: none }
.trail {
  fill: none;
  stroke: #fff6dc;
  stroke-width: 9;
  stroke-dasharray: 0 22;
  stroke-linecap: round;
  opacity: 0.8;
}
.reach { fill: #fff; fill-opacity: 0.12; stroke: #fff; stroke-width: 5 }

@media (width < 60rem) {
  .stage { container-type: normal; height: auto }
  .frame { width: 100% }
}
