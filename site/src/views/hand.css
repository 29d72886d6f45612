/* The heights are fixed, so that the map and the timeline don't jump about on a phone. */
.panel.hand { gap: 0.2rem; min-height: 12.4rem; align-content: center; }
.held { --icon-size: 3.8rem; display: flex; align-items: center; gap: 0.8rem; min-height: 4.75rem; }
.held strong { color: var(--wish-ink, var(--ward-ink)); }

.queue { min-height: 6.25rem; padding-top: 0.15rem; border-top: 1px dashed #d9cbb0; }
.queue h3 { font-family: var(--font-sans); font-weight: 400; }

/* The buildings have a row to themselves. Once they're up, the households spread over both rows. */
.queue ol { display: grid; grid-template-columns: repeat(20, minmax(0, 1fr)); row-gap: 0.15rem; max-width: 24rem; }
.queue li { --icon-size: min(108%, 2.1rem); grid-column-end: span 2; display: grid; justify-items: center; }
.queue li.order { --icon-size: 1.8rem; grid-column-end: span 5; }
.queue li.order + li:not(.order) { grid-column-start: 1; }
.queue ol:not(:has(.order)) li { --icon-size: 2.35rem; grid-column-end: span 4; }
.site { padding-inline: 0.25rem; border: 1px solid var(--ward-ink); border-radius: 1rem; background: var(--ward); font-size: 0.7rem; line-height: 1.25; }

.idle :is(.for-mouse, .for-finger) { opacity: 0.4; }
@media (hover: hover) { .for-finger { display: none; } }
@media (hover: none) { .for-mouse { display: none; } }

@media (max-width: 66rem) and (min-width: 40rem) {
  .panel.hand { min-height: 7.5rem; grid-template-columns: 1fr 1fr; align-items: center; }
  .queue { border: 0; }
}
