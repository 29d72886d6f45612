.gazette { width: min(35rem, 100vw - 1rem); max-width: none; padding: clamp(0.8rem, 3vw, 1.5rem); border-radius: 4px; }
article { display: grid; grid-template-columns: minmax(0, 1fr); gap: 0.6rem; text-align: center; }
article > * { margin: 0; }
.row { justify-content: center; }

.banner { font: italic 700 1.4rem/1.1 var(--font-heading); }

.dateline {
  display: flex;
  justify-content: space-between;
  border-block: 3px double var(--ink);
  font: 0.72rem/1.9 var(--font-heading);
  letter-spacing: 0.08em;
  text-transform: uppercase;
}

article h2 { outline: none; font: 700 clamp(1.2rem, 4vw, 1.65rem)/1.15 var(--font-heading); text-transform: uppercase; text-wrap: balance; }

.winners { display: grid; grid-template-columns: repeat(5, 1fr); gap: 0.3rem; padding: 0; }

.winners li {
  --icon-size: 3.2rem;
  display: grid;
  justify-items: center;
  padding-block: 0.5rem 0.2rem;
  border-radius: 12px;
  background: var(--ward);
  font-size: min(0.75rem, 2.9vw);
}

article :global(:is(td, th)) { height: 1.9rem; padding: 0 0.35rem; background: var(--paper); }
article :global(tbody tr:last-child) { font-weight: 700; }
.won { color: var(--wish-ink); font-weight: 700; text-decoration: underline 2px; text-underline-offset: 3px; }

@media (prefers-reduced-motion: no-preference) {
  .gazette { animation: delivery 0.45s ease-out; }
  .winners li { animation: declaration 0.7s backwards cubic-bezier(0.3, 1.5, 0.5, 1); }
}

@keyframes delivery { from { opacity: 0; transform: rotate(-14deg) scale(0.4); } }
@keyframes declaration { from, 50% { opacity: 0; transform: scale(0.3); } }
