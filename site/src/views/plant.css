.plant { transition: transform 0.25s linear }
.shadow { fill: #2a1208; opacity: 0.22 }
.trunk { fill: #9cb455 }
.shoot .trunk { fill: #bcd66c }
.sheath { fill: #6b5a2e; opacity: 0.75 }
.leaf { stroke: #1d4a22; stroke-width: 0.7; stroke-linejoin: round }
.leaf.plain { fill: #4fa343 }
.leaf.dark { fill: #2f7d3a }
.leaf.fresh { fill: #86c94f }
.leaf.dry { fill: #b98c48; stroke: #7a5624 }
.rib { fill: none; stroke: #d6ec9a; stroke-width: 1.1; opacity: 0.8 }
.stalk { fill: none; stroke: #5d8a30; stroke-width: 3; stroke-linecap: round }
.bud { fill: #8a2450; stroke: #4d1029; stroke-width: 0.7 }
.hand { stroke: #4a5a14; stroke-width: 0.7; stroke-linejoin: round }
.spots { stroke: #2e1606; stroke-width: 2.6; stroke-linecap: round }
.stump path { fill: #7d6a38 }
.stump ellipse { fill: #f0e6bd }
.mulch { fill: none; stroke: #8fae4a; stroke-width: 3.5; stroke-linecap: round }
@media (prefers-reduced-motion: reduce) { .plant { transition: none } }
