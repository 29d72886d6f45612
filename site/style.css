@import "stet/look";

@palette { color: #7a3b69; gray: warm }

/* The page is a paper chart of an island, so it has no dark mode. Each view's own styles are beside it. */
:root {
  --sea: #a9d6d5;
  --paper: #fffaf0;
  --paper-shade: #f3ead6;
  --ink: #362a24;
  --faint-ink: #6b5c52;
  --font-heading: "Iowan Old Style", "Palatino Linotype", Palatino, Georgia, "DejaVu Serif Condensed", serif;
  --font-size: 0.875rem;

  /* On a large screen the panels grow along with the map. */
  font-size: max(100%, min(1vw, 2vh));
}

body { background: var(--sea); color: var(--ink); }
dialog { background: var(--paper); color: var(--ink); }
dialog h2 { font: italic 700 1.45rem var(--font-heading); }

/* A house's tooltip lies over the plots beside it, and mustn't get in the way of building there. */
.floating-panel { pointer-events: none; }

.wish-park { --wish: #3c9a4a; --wish-ink: #26702f; }
.wish-market { --wish: #e2572b; --wish-ink: #b53d15; }
.wish-fountain { --wish: #2f7fdb; --wish-ink: #1d5fb0; }

.ward-adder { --ward: #dbe59f; --ward-ink: #5d6b1c; }
.ward-bootlace { --ward: #fde69a; --ward-ink: #87650a; }
.ward-conger { --ward: #d8cbf2; --ward-ink: #61489e; }
.ward-dachshund { --ward: #ebc39c; --ward-ink: #86501f; }
.ward-earthworm { --ward: #fbc6d3; --ward-ink: #a53f5d; }

.panel {
  display: grid;
  gap: 0.4rem;
  padding: 0.6rem 0.85rem;
  border-radius: 14px;
  background: var(--paper);
  box-shadow: 0 3px 0 rgb(30 80 85 / 0.18);
}

.panel h2 { font: 700 1.05rem/1.2 var(--font-heading); }
.panel :is(h2, h3, p, ol, ul) { margin: 0; }
.panel :is(ol, ul) { padding: 0; list-style: none; }
.note { color: var(--faint-ink); font-size: 0.8rem; line-height: 1.35; }
