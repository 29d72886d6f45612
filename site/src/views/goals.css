.goals { display: grid; gap: 0.15rem; margin: 0; padding: 0; }
li { --ribbon: #ddd3c0; --middle: var(--paper); display: flex; align-items: center; gap: 0.5rem; }
li.met { --ribbon: #c2355c; --middle: #f7c948; }
.aim { flex: 1; line-height: 1.2; }
.rosette { flex: none; width: var(--rosette-size, 1.45rem); fill: var(--ribbon); }
.frill { stroke: var(--ribbon); stroke-width: 6; stroke-linecap: round; stroke-dasharray: 0 5.34; }
.button-top { fill: var(--middle); }
