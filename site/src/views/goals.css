.goals { display: grid; gap: 0.15rem; margin: 0; padding: 0; }
li { --ribbon: #ddd3c0; --middle: var(--paper); display: grid; grid-template-columns: auto 1fr auto; align-items: center; column-gap: 0.5rem; }
li.on-course { --middle: #3c9a4a; }
li.met { --ribbon: #c2355c; --middle: #f7c948; }
.aim { line-height: 1.2; }
.course { color: #26702f; font-size: 0.8rem; font-weight: 700; line-height: 1.1; }
li .note { line-height: 1.1; text-align: end; }
.on-course :is(.rosette, .aim) { grid-row: span 2; }
.rosette { width: var(--rosette-size, 1.45rem); fill: var(--ribbon); }
.frill { stroke: var(--ribbon); stroke-width: 6; stroke-linecap: round; stroke-dasharray: 0 5.34; }
.button-top { fill: var(--middle); }
