.panel.timeline { gap: 0.2rem; padding: 0.35rem 0.7rem; outline: none; }
.controls, .whereabouts { display: flex; align-items: center; gap: 0.2rem 0.5rem; }
.controls input { flex: 1; min-width: 0; margin: 0; }
.watch { min-width: 5.2rem; }
button { white-space: nowrap; }

/* It's as high without its buttons, so that the slider doesn't move from under the pointer. */
.whereabouts { flex-wrap: wrap; min-height: 1.75rem; }
.whereabouts p { flex: 1 0 auto; font-variant-numeric: tabular-nums; }
.then { color: var(--primary-text); font-weight: 700; }

/* A finger needs the whole width to pick one move out of sixty. */
@media (max-width: 40rem) {
  .controls { flex-wrap: wrap; justify-content: space-between; }
  .controls input { order: -1; flex-basis: 100%; }
}

/* Between two columns of a small screen, the buttons need a line of their own. */
@media (min-width: 66.01rem) and (max-width: 74rem) {
  .whereabouts { min-height: 3.3rem; align-content: start; }
  .whereabouts p { flex-basis: 100%; }
}
