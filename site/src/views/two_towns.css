.street {
  --icon-size: 18%;
  display: flex;
  flex-wrap: wrap;
  place-content: center;
  height: 4.7rem;
  margin-top: 0.35rem;
  padding-inline: max(0.2rem, (100% - 20rem) / 2);
  border-radius: 8px 8px 0 0;
  background: linear-gradient(#e3f2f4 42%, #e6ecc6 0);
}

.street.crowded { --icon-size: 9.9%; }
.shares { display: flex; gap: 1px; overflow: hidden; border-radius: 0 0 8px 8px; }

.share {
  position: relative;
  min-width: fit-content;
  background: color-mix(in srgb, var(--wish) 40%, var(--wish-ink));
  color: white;
  font: 700 0.75rem/1.3rem var(--font-sans);
  text-align: center;
  transition: width 0.4s;
}

.verdict { font: italic 0.92rem/1.3 var(--font-heading); }
