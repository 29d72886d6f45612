.report { --rosette-size: 2rem; --gap: 0.6rem; width: min(31rem, 100vw - 1rem); max-width: none; }
.report :global(.panel) { padding: 0; box-shadow: none; }
hgroup { text-align: center; }
h2 { outline: none; }
.row { justify-content: center; gap: 0.4rem; }
