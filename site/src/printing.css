/* A canvas's --width and --height are in millimeters. */
canvas { display: block; aspect-ratio: var(--width) / var(--height); }
h2 { font: italic 600 1.45rem var(--font-heading); letter-spacing: 0; }
ol { margin-block: 0.75em; padding-inline-start: 1.3em; list-style: decimal; }
ol + p { font-style: italic; }
.measures { margin-block: 0.4em 0; }

@media screen {
  .spare { display: none; }
  .print-dialog { width: 56rem; max-width: calc(100vw - 1.5rem); }

  .sheets {
    display: grid;
    grid-template-columns: 3fr 2fr;
    align-items: center;
    gap: 1.5rem;
    padding: 1.5rem;
    border-radius: var(--radius);
    background: white;
    color: #2b1d1a;
  }

  .divided .pieces { display: grid; grid-template-columns: repeat(2, minmax(0, 1fr)); gap: 0.5rem; }
  .heading { font-size: 0.8rem; text-align: center; white-space: nowrap; }

  /* A screen doesn't show the bar at its true length. */
  .check, .bar { display: none; }

  canvas { width: 100%; }
  li + li { margin-top: 0.6em; }

  /* Print has the focus, and a phone would otherwise scroll past the pieces to show it. */
  footer {
    position: sticky;
    bottom: -1.5rem;
    display: flex;
    flex-wrap: wrap;
    align-items: center;
    justify-content: end;
    gap: 0.5rem;
    margin-block: 0.75rem -1.5rem;
    padding-block: 0.75rem 1.5rem;
    background: inherit;
  }

  .count { margin: 0; margin-inline-end: auto; }
}

@media screen and (max-width: 44rem) {
  .sheets { grid-template-columns: minmax(0, 1fr); padding: 1rem; }
}

/* Lengths here don't follow the browser's font size, or a larger one could add a sheet. */
@media print {
  .print-dialog { width: auto; max-width: none; padding: 0; animation: none; }
  .sheets { color: black; font-size: 10pt; }
  .sheet { break-inside: avoid; }
  .divided .sheet { break-after: page; }
  .heading, .instructions { width: 180mm; margin-inline: auto; }

  .heading {
    display: flex;
    align-items: center;
    gap: 3mm;
    height: 5mm;
    margin-bottom: 2mm;
    font-size: 8pt;
    white-space: nowrap;
  }

  .check { margin-inline-start: auto; }
  .bar { flex: none; width: 50mm; height: 2mm; }

  /* A box's edges are moved to whole pixels, by up to a quarter of a millimeter. So this one is
     laid out at 3 pixels to the millimeter, and then scaled up to its true size. */
  canvas {
    width: calc(var(--width) * 3px);
    height: calc(var(--height) * 3px);
    margin: 0 auto calc(var(--height) * (1mm - 3px));
    scale: calc(96 / 25.4 / 3);
    transform-origin: top;

    /* This makes Chromium print the canvas's dots. Otherwise it replays the drawing, at a scale
       that's rounded down to sixty-fourths, and the disc comes out about 2% too small. */
    image-rendering: pixelated;
  }

  .instructions { padding-top: 6mm; }
  h2 { font-size: 17pt; }
  footer { display: none; }
}
