.penciled { outline: 2px dashed #b9a886; outline-offset: -6px; }

.panel.poll { gap: 0.25rem; }
ol { display: grid; gap: 0.1rem; }
li { --icon-size: 1.45rem; display: grid; grid-template-columns: 6.6rem 1fr auto; align-items: center; gap: 0.4rem; }

.name {
  display: flex;
  justify-content: space-between;
  padding: 0 0.5rem;
  border: 1.5px solid var(--ward-ink);
  border-radius: 1rem;
  background: var(--ward);
  font-size: 0.8rem;
}

.bar { display: flex; gap: 1px; }

.votes {
  min-width: 0.6rem;
  border-radius: 4px;
  background: color-mix(in srgb, var(--wish) 40%, var(--wish-ink));
  color: white;
  font: 700 0.75rem/1.25rem var(--font-sans);
  text-align: center;
  transition: width 0.25s;
}
