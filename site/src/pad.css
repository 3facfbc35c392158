.pad { position: relative; user-select: none; }

.slice { border-radius: var(--radius); cursor: crosshair; touch-action: none; }
canvas { display: block; width: 100%; aspect-ratio: 3 / 2; border-radius: inherit; }

p {
  position: absolute;
  inset: 24% 0 auto;
  width: 9.5em;
  margin-inline: auto;
  color: #2b1d1a;
  font: italic 1.15rem var(--font-heading);
  text-align: center;
  pointer-events: none;
}
