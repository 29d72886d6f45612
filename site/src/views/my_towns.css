.my-towns { width: min(44rem, 100vw - 1rem); max-width: none; padding: clamp(0.8rem, 3vw, 1.5rem); }
.stack, h2 { outline: none; }
.stack { grid-template-columns: minmax(0, 1fr); }
.stack :global(:is(td, th)) { background: var(--paper); }
.games { max-height: max(12rem, 100dvh - 17rem); overflow-y: auto; }
.actions { display: flex; align-items: center; gap: 0.4rem; }
.primary { justify-self: end; align-self: end; }
