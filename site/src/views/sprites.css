.tile-icon { display: block; flex: none; width: var(--icon-size, 2rem); height: auto; overflow: visible; }

.sprite { stroke: var(--ink); stroke-width: 1.7; stroke-linejoin: round; stroke-linecap: round; }
.sprite text { fill: var(--ink); stroke: none; font: 700 18px var(--font-sans); text-anchor: middle; }

.shadow { fill: rgb(54 42 36 / 0.18); stroke: none; }
.roof { fill: var(--wish); transition: fill 0.4s; }
.wall { fill: #fffdf6; }
.slate { fill: #7d7480; }
.paving { fill: #e9e5de; }
.wood { fill: #b9834e; }
.gold { fill: #f7c948; }
.lawn { fill: #9ad37c; }
.young-leaves { fill: #6fbf5a; }
.water { fill: #7cc4f7; }
.trunk { stroke: #6b4423; stroke-width: 4; }
.blossom { stroke: #fff3f6; stroke-width: 3.5; }
.heart { fill: #e0306b; stroke: white; }
.tie-star { fill: #ffd21f; stroke-width: 2.4; }
.jet { fill: none; stroke: var(--wish); stroke-width: 3.2; stroke-dasharray: 26 5 5 5 2 5; }
