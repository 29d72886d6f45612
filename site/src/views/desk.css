.panel.desk { gap: 0; grid-template-rows: max-content minmax(0, 1fr); }
.speaker { display: flex; align-items: center; gap: 0.8rem; }
q { display: block; font: italic 0.86rem/1.2 var(--font-heading); }
li { line-height: 1.25; }
li:first-child { margin-top: 0.25rem; padding-top: 0.25rem; border-top: 1px dashed #d9cbb0; }

/* Where a browser hides its scroll bars, an arrow shows that there's more. The paper that scrolls
   with the last line covers it. */
ol {
  overflow-y: auto;
  scrollbar-color: #b9a886 var(--paper);
  background:
    linear-gradient(var(--paper), var(--paper)) bottom / 100% 0.6rem no-repeat local,
    conic-gradient(from -45deg at bottom, var(--primary) 90deg, transparent 0) right 1px bottom 2px / 0.8rem 0.4rem no-repeat;
}

svg { flex: none; width: 3.2rem; fill: none; stroke: var(--ink); stroke-width: 1.6; stroke-linecap: round; stroke-linejoin: round; }
.white { fill: white; }
.coat { fill: #4b4358; }
.tie { fill: #c2355c; }
.hair { fill: #d5d2ce; }
.skin { fill: #f6d2b5; }
.sweat { fill: #a6dbff; }
.pupils { stroke-width: 4; }
