.workshop {
  min-height: 100dvh;
  padding: 0.75rem 1.5rem;
  background: radial-gradient(70rem 50rem at 28% 45%, #3a1b1d, #160f0e 75%);
}

header, main { max-width: 110rem; margin-inline: auto; }

header {
  display: flex;
  flex-wrap: wrap;
  align-items: center;
  gap: 0.25rem 1rem;
  margin-bottom: 0.75rem;
}

h1 {
  color: var(--brass);
  font-size: 1.9rem;
  font-style: italic;
  font-weight: 600;
  letter-spacing: 0;
}

main {
  display: grid;
  grid-template-columns: minmax(0, 4fr) minmax(31rem, 3fr);
  gap: 2rem;
  align-items: start;
}

.stage { display: grid; gap: 1rem; position: sticky; top: 1rem; }

.caption {
  position: absolute;
  width: 8.5rem;
  font-size: 0.8rem;
  line-height: 1.3;
  pointer-events: none;
}

.caption strong { display: block; color: var(--foreground); font: 600 1.25rem var(--font-heading); }
.bench { display: grid; grid-template-columns: minmax(0, 1fr); gap: 0.6rem; }

/* A small mirror has no corner to spare for its caption. */
@media (max-width: 75rem), (max-height: 36rem) {
  .caption { position: static; width: auto; margin: 0; text-align: center; }
}

@media (max-width: 56rem) {
  .workshop { padding-inline: 0.75rem; }
  main { grid-template-columns: minmax(0, 1fr); gap: 1rem; }
  .stage { position: static; }

  /* This lets the toolbar stick to the window for the whole length of the page. */
  header { display: contents; text-align: center; }
}

@media print {
  .workshop { min-height: 0; padding: 0; background: none; }
  header, main { display: none; }
}
