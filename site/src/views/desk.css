.panel.desk { gap: 0; }
.speaker { display: flex; align-items: center; gap: 0.8rem; }
q { display: block; font: italic 0.86rem/1.2 var(--font-heading); }
li { line-height: 1.25; }
li:first-child { margin-top: 0.25rem; padding-top: 0.25rem; border-top: 1px dashed #d9cbb0; }

svg { flex: none; width: 3.2rem; fill: none; stroke: var(--ink); stroke-width: 1.6; stroke-linecap: round; stroke-linejoin: round; }
.white { fill: white; }
.coat { fill: #4b4358; }
.tie { fill: #c2355c; }
.hair { fill: #d5d2ce; }
.skin { fill: #f6d2b5; }
.sweat { fill: #a6dbff; }
.pupils { stroke-width: 4; }
