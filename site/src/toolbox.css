.tools { display: grid; gap: 0.25rem; }

.tool {
  display: grid;
  place-content: center;
  justify-items: center;
  gap: 0.2rem;
  min-height: 2.9rem;
  border-radius: var(--radius);
  color: var(--muted-foreground);
  font-size: 0.75rem;
}

.tool :global(svg) { width: 1.15rem; height: 1.15rem; }
.tool:hover, .nib:hover { background: #ffffff12; }

.tool[aria-pressed="true"], .nib[aria-pressed="true"] {
  background: #e9c37230;
  color: var(--brass);
}

.paints, .paints > div {
  display: flex;
  flex-wrap: wrap;
  align-items: center;
  justify-content: space-between;
  gap: 0.4rem;
}

.ink, .nib {
  display: grid;
  place-content: center;
  width: 1.7rem;
  height: 1.7rem;
  min-height: 0;
  border-radius: 50%;
}

.ink { box-shadow: inset 0 0 0 1px #ffffff55; }
.ink[aria-pressed="true"] { box-shadow: 0 0 0 2px #221816, 0 0 0 4px var(--brass); }
.nib span { aspect-ratio: 1; border-radius: 50%; background: currentColor; }

/* High contrast takes away backgrounds and shadows, which are all that an ink or a nib has. */
@media (forced-colors: active) {
  .ink, .nib { forced-color-adjust: none; color: ButtonText; border-color: ButtonText; }
  .ink:focus-visible, .nib:focus-visible { outline: 2px dashed CanvasText; outline-offset: 6px; }
  .nib, .nib:hover { background: ButtonFace; }

  .tool[aria-pressed="true"], .nib[aria-pressed="true"] {
    background: Highlight;
    color: HighlightText;
  }

  .ink[aria-pressed="true"], .nib[aria-pressed="true"] {
    box-shadow: 0 0 0 2px Canvas, 0 0 0 5px Highlight;
  }
}

@media (max-width: 34rem) {
  .tools { grid-auto-flow: column; }
  .paints, .paints > div { gap: 0.2rem; }
}
