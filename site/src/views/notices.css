.notices { display: grid; gap: 0.3rem; }
.notice { margin: 0; padding: 0.35rem 0.6rem; border-radius: 10px; background: var(--paper); box-shadow: 0 3px 0 rgb(30 80 85 / 0.18); }
.unsaved { color: #a3241a; font-size: 0.8rem; font-weight: 700; line-height: 1.2; pointer-events: none; }
.shared { display: flex; flex-wrap: wrap; align-items: center; justify-content: space-between; gap: 0.2rem 0.7rem; background: var(--primary); }
.shared h2 { margin: 0; color: white; font: italic 700 1rem var(--font-heading); }

/* Where the page has to fit the window, they lie on the sea, in the map's top corners. */
@media (min-width: 66.01rem) {
  .notices { display: contents; }
  .notice { position: absolute; z-index: 1; top: 0; }
  .shared { left: 0; flex-direction: column; }
  .unsaved { right: 0; width: 10.5rem; }
}
