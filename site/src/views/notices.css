.notices { display: grid; gap: 0.3rem; justify-items: start; }
.notice { margin: 0; padding: 0.35rem 0.7rem; border-radius: 10px; background: var(--paper); box-shadow: 0 3px 0 rgb(30 80 85 / 0.18); }
.unsaved { color: #a3241a; font-weight: 700; }
.shared { display: flex; flex-wrap: wrap; align-items: center; justify-content: space-between; gap: 0.2rem 0.7rem; background: var(--primary); }
.shared h2 { margin: 0; color: white; font: italic 700 1rem var(--font-heading); }
