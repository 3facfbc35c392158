canvas { display: block; aspect-ratio: 1; }
h2 { font: italic 600 1.45rem var(--font-heading); letter-spacing: 0; }
ol { margin-block: 0.75em; padding-inline-start: 1.3em; list-style: decimal; }
p { font-style: italic; }

@media screen {
  .spare { display: none; }
  .print-dialog { width: 56rem; max-width: calc(100vw - 1.5rem); }

  .sheet {
    display: grid;
    grid-template-columns: 3fr 2fr;
    align-items: center;
    gap: 1.5rem;
    padding: 1.5rem;
    border-radius: var(--radius);
    background: white;
    color: #2b1d1a;
  }

  canvas { width: 100%; }
  li + li { margin-top: 0.6em; }
  footer { display: flex; flex-wrap: wrap; justify-content: end; gap: 0.5rem; }
}

@media screen and (max-width: 44rem) {
  .sheet { grid-template-columns: 1fr; padding: 1rem; }
}

@media print {
  .print-dialog { width: auto; max-width: none; padding: 0; }

  .sheet {
    width: var(--diameter);
    margin-inline: auto;
    color: black;
    font-size: 10pt;
    break-inside: avoid;
  }

  canvas { width: var(--diameter); max-width: none; margin-bottom: 8mm; }
  footer { display: none; }
}
