.ripple { fill: none; stroke: #d3eeea; stroke-width: 2.5; stroke-dasharray: 46 22 12 30; stroke-linecap: round; }
.shallows { fill: #c3e6e1; }
.beach { fill: #fbf2d9; stroke: white; stroke-width: 4; }
.wave { fill: none; stroke: #e0f4f0; stroke-width: 2.5; stroke-linecap: round; stroke-linejoin: round; }

.boat { stroke: #3f7275; stroke-width: 1.7; stroke-linejoin: round; }
.sail { fill: var(--paper); }
.hull { fill: #d9a583; }
