.close-up { display: block; width: 100%; border-radius: 8px; background: #5d9446 }
.trail { fill: none; stroke: #fff6dc; stroke-width: 7; stroke-dasharray: 0 16; stroke-linecap: round }
.roots { fill: #fff; fill-opacity: 0.1; stroke: #fff; stroke-opacity: 0.6; stroke-width: 2; stroke-dasharray: 9 9 }
.neighbor { fill: #2f7d3a; stroke: #fff; stroke-width: 3 }
line { stroke: #3b2412; stroke-width: 6 }
text { font-size: 22px; font-weight: 650; text-anchor: middle; dominant-baseline: central; fill: #fff }
.name, .north { stroke: #3b2412; stroke-width: 4; paint-order: stroke; stroke-linejoin: round }
.leaves ellipse { fill: #4fa343; stroke: #1d4a22; stroke-width: 1.5 }
.pointer { fill: #fff }
.pointer line { stroke: #fff; stroke-width: 3 }
.crown circle { fill: #23632e; stroke: #fff; stroke-width: 2.5 }
.crown.fruiting circle { fill: #8a2450 }
.crown.undecided circle { fill: var(--banana); stroke: #3b2412 }
.crown.undecided text { fill: #2b1d05 }
.crown.lit circle { stroke: #fff; stroke-width: 7 }
