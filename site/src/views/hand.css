/* The heights are fixed, so that the map below doesn't jump about on a phone. */
.held { --icon-size: 4.2rem; display: flex; align-items: center; gap: 0.8rem; min-height: 4.9rem; }
.held strong { color: var(--wish-ink, var(--ward-ink)); }

.queue { min-height: 3.7rem; padding-top: 0.4rem; border-top: 1px dashed #d9cbb0; }
.queue h3 { font-family: var(--font-sans); font-weight: 400; }
.queue ol { display: flex; }
.queue li { --icon-size: 112%; flex: 0 1 1.9rem; min-width: 0; }

.idle :is(.for-mouse, .for-finger) { opacity: 0.4; }
@media (hover: hover) { .for-finger { display: none; } }
@media (hover: none) { .for-mouse { display: none; } }

@media (max-width: 66rem) and (min-width: 40rem) {
  .panel.hand { grid-template-columns: 1fr 1fr; align-items: center; }
  .queue { border: 0; }
}
