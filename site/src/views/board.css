.board { position: relative; width: 100%; aspect-ratio: 860 / 790; user-select: none; }
.board > * { position: absolute; inset: 0; width: 100%; height: 100%; }
.board > svg { overflow: visible; pointer-events: none; }
.lots { will-change: transform; }
.lots :global(.building) { scale: 0.9; }

/* A plot that can take the tile in hand has a ring, and any other vacant plot has a dot. */
.peg { fill: rgb(54 42 36 / 0.2); scale: 0.25; transition: scale 0.3s; }
.peg.open { fill: rgb(255 255 255 / 0.75); stroke: rgb(54 42 36 / 0.45); stroke-width: 1.5; scale: 1; }

.planned { opacity: 0.7; transform: translateY(-4px); }
.pencil circle { fill: var(--ward); }
.pencil path { fill: none; stroke: var(--ward-ink); stroke-width: 2.4; stroke-dasharray: 5 6; stroke-linecap: round; }

.board .plot {
  position: absolute;
  width: 8.1%;
  height: 10.2%;
  min-width: 0;
  min-height: 0;
  padding: 0;
  background: none;
  translate: -50% -50%;
  clip-path: polygon(50% 0, 100% 25%, 100% 75%, 50% 100%, 0 75%, 0 25%);
  cursor: default;
  touch-action: manipulation;
  -webkit-tap-highlight-color: transparent;
}

.board .plot.open { cursor: pointer; }

.board .plot:focus-visible {
  outline: none;
  background: radial-gradient(circle closest-side, transparent 86%, var(--ink) 88% 97%, transparent 99%);
}

@media (prefers-reduced-motion: no-preference) {
  .built { animation: land 0.4s cubic-bezier(0.3, 1.6, 0.5, 1); }
}

@keyframes land { from { transform: translateY(-16px) scale(0.7); } }
