h2 { outline: none; }
.primary { justify-self: end; align-self: end; }
h3 { font: 700 1.05rem var(--font-heading); }
ol, ul { display: grid; gap: 0.4rem; padding-left: 1.2rem; }
.legend { --icon-size: min(3rem, 48%); display: grid; grid-template-columns: repeat(3, 1fr); }
figure { display: flex; flex-wrap: wrap; justify-content: center; gap: 0; margin: 0; }
figcaption { width: 100%; text-align: center; }
