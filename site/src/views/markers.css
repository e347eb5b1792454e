.plant-area { fill: transparent; cursor: pointer }
.marker { cursor: pointer; outline: none }
.marker rect { fill: #2a160c; fill-opacity: 0.6; stroke-width: 3 }
.marker text { font-size: 15px; font-weight: 650; text-anchor: middle; fill: #fff }
.marker:is(:hover, .hovered, [aria-pressed="true"]) rect { fill-opacity: 1; stroke: #fff }
.marker:focus-visible rect { stroke: #53c7ff; stroke-width: 5 }
.marker.waiting rect { fill: var(--banana); fill-opacity: 1 }
.marker.waiting text { fill: #2b1d05 }
.marker.helped rect { fill: #17557d; fill-opacity: 0.85 }

.marker.left-out:not(:focus-visible) { opacity: 0; pointer-events: none }

.leader { fill: #fff; stroke: #fff; stroke-linecap: round; pointer-events: none; filter: drop-shadow(0 0 1.5px #2a160c) }
