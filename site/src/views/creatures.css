.body { fill: var(--ward); stroke: var(--ward-ink); stroke-width: 2.4; stroke-linejoin: round; }

.head { fill: none; stroke: var(--ward-ink); stroke-width: 2; stroke-linecap: round; stroke-linejoin: round; }
.head text { fill: #1f474b; stroke: none; font: italic 700 21px var(--font-heading); text-anchor: middle; }
.eye, .teeth { fill: white; }
.pupil { fill: var(--ink); stroke: none; }
.trim { fill: color-mix(in srgb, var(--ward-ink) 70%, var(--ward)); }
.tongue { stroke: #d12f4f; stroke-width: 2.6; }
