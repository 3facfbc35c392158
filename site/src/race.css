header { flex-wrap: wrap; }
.slots { display: flex; align-items: center; gap: 0.5rem; }
.slots select { width: auto; min-height: 0; height: 1.9rem; padding-block: 0; }

.lanes { display: grid; gap: 0.1rem; }

.lanes > :global(li) {
  gap: 0;
  min-width: 0;
  margin: 0;
  padding: 0;
  border: 0;
  background: #221816;
}

.lane {
  --thumb: 1rem;
  display: flex;
  flex: 1;
  flex-wrap: wrap;
  align-items: center;
  column-gap: 0.4rem;
  min-width: 0;
  padding: 0.2rem;
  border-radius: var(--radius);
}

.selected { background: #e9c3721c; box-shadow: inset 0 0 0 1px #e9c37259; }

.runner {
  display: grid;
  grid-template-columns: 3.3rem minmax(0, 1fr);
  gap: 0 0.5rem;
  width: 12.6rem;
  line-height: 1.2;
  white-space: nowrap;
}

.runner small { font-size: 0.73rem; }
.portrait { display: grid; grid-row: 1 / 3; padding: 0.1rem; border-radius: 0.3rem; }
.title { display: flex; align-items: baseline; gap: 0.35rem; }
.title strong { overflow: hidden; text-overflow: ellipsis; }

.track { flex: 1 1 8rem; }

/* The track has no filled side, since a drift is measured from its middle. */
.track .drift {
  appearance: none;
  display: block;
  width: 100%;
  height: 1.25rem;
  min-height: 0;
  margin: 0;
  background: linear-gradient(90deg, #5b8791, #5a4d45 50%, #c99a3c) center / 100% 3px no-repeat;
  cursor: ew-resize;
}

.track .drift::-webkit-slider-runnable-track { height: var(--thumb); background: none; }
.track .drift::-moz-range-track, .track .drift::-moz-range-progress { background: none; }

.track .drift::-webkit-slider-thumb {
  margin: 0;
  border-image: none;
  box-shadow: none;
  clip-path: none;
  appearance: none;
  width: var(--thumb);
  height: var(--thumb);
  border-radius: 50%;
  background: var(--brass);
}

.track .drift::-moz-range-thumb {
  width: var(--thumb);
  height: var(--thumb);
  border: 0;
  border-radius: 50%;
  background: var(--brass);
}

.notches {
  position: relative;
  height: 0.8rem;
  margin-inline: calc(var(--thumb) / 2);
  color: var(--muted-foreground);
  font-size: 0.68rem;
  line-height: 0.8rem;
}

.notches span {
  position: absolute;
  translate: -50%;
  padding-inline: 0.2rem;
  border-radius: 0.4rem;
}

.notches .chosen { z-index: 1; background: var(--brass); color: #2b1d1a; font-weight: 700; }

.outlook {
  color: var(--brass);
  font: italic 1.05rem var(--font-heading);
  text-align: center;
  overflow-wrap: anywhere;
}

/* High contrast takes away backgrounds, which are all that a track or a knob has. */
@media (forced-colors: active) {
  .lane { --brass: Highlight; }
  .track .drift, .notches .chosen, .portrait { forced-color-adjust: none; }
  .track .drift { background-image: linear-gradient(CanvasText 0 0); outline-color: CanvasText; }
  .notches .chosen { color: HighlightText; }
  .runner small { color: inherit; }
  .lanes > :global(li > button) { color: ButtonText; }

  .lanes > :global(li > [aria-pressed="true"]) {
    background-color: Highlight;
    color: HighlightText;
  }
}

@media (max-width: 34rem) {
  .lanes { gap: 0.5rem; }
  .runner { flex: 1; }
  .track { flex-basis: 100%; order: 1; margin-top: 0.3rem; }
}
