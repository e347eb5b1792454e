/* The picture is as large as fits, and keeps its shape so that the pointer maps onto the plot. */
.stage { container-type: size; height: 100%; display: grid; place-items: center }
.frame { position: relative; width: min(100cqw, 100cqh * 12 / 7) }
.hillside { display: block; width: 100%; border-radius: 12px; user-select: none }
.trail {
  fill: none;
  stroke: #fff6dc;
  stroke-width: 9;
  stroke-dasharray: 0 22;
  stroke-linecap: round;
  opacity: 0.8;
}
.reach { fill: #fff; fill-opacity: 0.12; stroke: #fff; stroke-width: 5 }

/* While a shoot is being moved, the picture and the bar have to fit the window together. The bar's
   row has room for its longest words, so that nothing shifts as they change. */
.planting {
  display: grid;
  grid-template:
    ". picture ." auto
    "bar bar bar" minmax(5.5rem, auto)
    / 1fr min(100%, (min(100cqh, 100svh) - 6.5rem) * 12 / 7) 1fr;
  row-gap: 0.5rem;
  width: 100%;
}
.planting .hillside { grid-area: picture }

/* Only a large picture's sky has room for the bar. */
@container (width >= 45rem) and (height >= 26.25rem) {
  .planting { display: block; width: min(100cqw, 100cqh * 12 / 7) }
}

@media (width < 60rem) {
  .stage { container-type: normal; height: auto }
  .frame { width: 100% }
  .planting { grid-template-columns: 0 100% 0 }
}

/* The bar of buttons takes 4.5rem of the height. */
@media (width < 60rem) and (orientation: landscape) {
  .planting {
    grid-template: "picture bar" auto / min(100% - 14rem, (100svh - 5rem) * 12 / 7) 1fr;
    column-gap: 0.5rem;

    /* This undoes the page's room for a clump's name. */
    scroll-margin-top: -3rem;
  }
}
