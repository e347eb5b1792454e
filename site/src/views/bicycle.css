.bicycle { transition: transform 0.3s linear; pointer-events: none }
.frame { fill: none; stroke: #23201d; stroke-width: 2.5; stroke-linejoin: round }
.hand { fill: #ecd838; stroke: #4a5a14; stroke-width: 0.6 }
.rider { fill: #4b2c1c }
.rider path { fill: none; stroke-linecap: round; stroke-linejoin: round }
.legs { stroke: #27384f; stroke-width: 6 }
.shirt { stroke: #2a9ad6; stroke-width: 11 }
.cap { stroke: #fff6dc; stroke-width: 4 }
.arm { stroke: #4b2c1c; stroke-width: 4 }
text { font-size: 17px; font-weight: 700; fill: #3a1c0a }
text.full { fill: #10400f }
@media (prefers-reduced-motion: reduce) { .bicycle { transition: none } }

/* A phone's larger words go behind the bicycle once it's past halfway, to stay in the picture. */
@media (width < 36rem) {
  text { font-size: 38px }
  .past-halfway text { text-anchor: end; translate: -96px }
}
