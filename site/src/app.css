.page {
  display: grid;
  grid-template: auto 1fr / minmax(0, 110rem);
  justify-content: center;
  gap: 0.5rem;
  min-height: 100dvh;
  padding: 0.5rem 1.1rem 0.35rem;
  background: var(--sea);
  color: var(--ink);
  overflow-x: clip;
}

main {
  --side: clamp(18.5rem, 25vw, 23rem);
  display: grid;
  grid-template-columns: var(--side) minmax(0, 1fr) var(--side);
  gap: 0.6rem;
  align-items: start;
  align-content: start;
}

.column { display: grid; grid-template-columns: minmax(0, 1fr); gap: 0.6rem; }

/* The island is as large as it can be under the masthead and over the timeline. */
.map { position: relative; display: grid; grid-template-columns: minmax(0, 1fr); align-items: center; }
.map > :global(.board) { width: min(100%, max(28rem, (100dvh - 9.2rem) * 860 / 790)); margin-inline: auto; }

@media (min-width: 66.01rem) {
  .map { grid-template-rows: 1fr auto; min-height: calc(100dvh - 4.6rem); }

  /* The first column takes the window's height, and the clerk has what's left of it. */
  main { align-content: stretch; }
  .column:first-child { contain: size; align-self: stretch; min-height: 36rem; grid-template-rows: max-content max-content minmax(0, max-content); }
}

/* Without room for three columns, the tile in hand comes first, then the map, and then the rest. */
@media (max-width: 66rem) {
  main { grid-template-columns: repeat(2, minmax(0, 1fr)); }
  .column { display: contents; }
  .column > :global(.hand) { order: -2; grid-column: 1 / -1; }
  .map { order: -1; grid-column: 1 / -1; }
}

@media (max-width: 40rem) {
  .page { padding-inline: 0.6rem; }
  main { grid-template-columns: minmax(0, 1fr); }
  .map > :global(.board) { width: calc(100% + 1.2rem); margin-inline: -0.6rem; }
}
