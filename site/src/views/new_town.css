fieldset { display: grid; gap: 0.4rem; }
.choice { display: flex; gap: 0.7rem; padding: 0.55rem 0.8rem; border: 1.5px solid #e2d6bd; border-radius: 10px; cursor: pointer; }
.choice:has(:checked) { border-color: var(--primary); background: var(--paper-shade); }
.choice strong { display: block; font: 700 1rem var(--font-heading); }

.town { display: grid; grid-template-columns: 7rem auto 1fr; align-items: end; gap: 0.5rem; }
output { padding-bottom: 0.45rem; font: italic 1rem var(--font-heading); }
