/* The picture is as large as fits, and keeps its shape so that the pointer maps onto the plot.
   While a shoot is being moved, planting_view.css lays the frame out. */
.stage { container-type: size; height: 100%; display: grid; place-items: center }
.frame {
  --picture-ratio: 12 / 7;  /* The width and the height in camera.stet. */
  --fitted-width: min(100cqw, 100cqh * var(--picture-ratio));
  position: relative;
  width: var(--fitted-width);
}
.hillside { display: block; width: 100%; border-radius: 12px; user-select: none }
.trail {
  fill: none;
  stroke: #fff6dc;
  stroke-width: 9;
  stroke-dasharray: 0 22;
  stroke-linecap: round;
  opacity: 0.8;
}
.reach { fill: #fff; fill-opacity: 0.12; stroke: #fff; stroke-width: 5 }

@media (width < 60rem) {
  .stage { container-type: normal; height: auto }
  .frame { width: 100% }
}
