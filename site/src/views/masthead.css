.masthead { display: grid; grid-template-columns: 1fr minmax(0, 26rem) 1fr; align-items: center; gap: 0.3rem 1rem; }

h1 {
  margin: 0;
  padding-bottom: 0.4rem;
  font: italic 700 clamp(1.1rem, 2vw, 1.75rem)/1.2 var(--font-heading);
  text-decoration: underline wavy #a53f5d 2px;
  text-decoration-skip-ink: none;
  text-underline-offset: 0.3em;
  white-space: nowrap;
}

.buttons { display: flex; justify-content: end; }
.buttons button { padding-inline: 0.6rem; color: var(--ink); white-space: nowrap; }
.buttons button:disabled { opacity: 0.4; }

.calendar { display: grid; grid-template-columns: 1fr auto; align-items: baseline; }
.calendar p { margin: 0; }
.town { font: italic 700 0.95rem var(--font-heading); }
.track { grid-column: 1 / -1; display: flex; align-items: center; gap: 2px; }
.turn { flex: 1; height: 7px; border-radius: 4px; background: rgb(255 255 255 / 0.7); transition: background 0.3s; }
.turn.past { background: var(--primary); }
.ballot { display: grid; place-content: center; width: 1.5rem; height: 1.5rem; min-height: 0; padding: 0; border-radius: 50%; background: var(--primary); color: white; }
.ballot:disabled { background: rgb(255 255 255 / 0.7); color: #3f7275; opacity: 1; }

@media (max-width: 66rem) {
  .masthead { grid-template-columns: 1fr auto; column-gap: 0; }
  .calendar { order: 1; grid-column: 1 / -1; }
}

@media (max-width: 22rem) { h1 { font-size: 0.95rem; } }
