.report { --rosette-size: 2rem; --gap: 0.8rem; max-width: min(27rem, 100vw - 1rem); }
.report :global(.panel) { padding: 0; box-shadow: none; }
hgroup { text-align: center; }
h2 { outline: none; }
.row { justify-content: center; gap: 0.4rem; }
