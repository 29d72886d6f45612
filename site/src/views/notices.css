.notices { display: grid; gap: 0.3rem; justify-items: start; }
.notice { margin: 0; padding: 0.35rem 0.7rem; border-radius: 10px; background: var(--paper); box-shadow: 0 3px 0 rgb(30 80 85 / 0.18); }
.unsaved { color: #a3241a; font-weight: 700; }
