.scenery *, .zenith { transition: fill 1.2s, stop-color 1.2s, opacity 1.2s }
.zenith { stop-color: #8ccbe8 }
.zenith.long_rains, .zenith.short_rains { stop-color: #93aebf }
.sun { fill: #ffd84d }
.clouds { fill: #fff; opacity: 0.75 }
.volcanoes { fill: #9aa9c4 }
.far { fill: #8fb7a0 }
.near { fill: #6fa56c }
.terraces { fill: none; stroke: #4f8752; stroke-width: 2; stroke-linecap: round }
.grass { fill: #8db954 }
.road { fill: #cf8a54 }
.hedge { fill: none; stroke: #3f7a3a; stroke-width: 17; stroke-linecap: round; stroke-dasharray: 0 13 }
.tree { fill: #47795a }
.tree path { stroke: #d9cdb4; stroke-width: 3 }

.long_dry .grass { fill: #c4bb62 }
.long_dry .near { fill: #9aaa68 }
.long_dry .clouds { opacity: 0 }
:is(.long_rains, .short_rains) .grass { fill: #6fae4c }
:is(.long_rains, .short_rains) .sun { opacity: 0.25 }

.drop { stroke: #e9f4ff; stroke-width: 1.4; stroke-linecap: round }
.rain { opacity: 0.5; pointer-events: none }
