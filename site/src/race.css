.slots { display: flex; align-items: center; gap: 0.5rem; }
.slots select { width: auto; min-height: 0; height: 1.9rem; padding-block: 0; }

.lane {
  --thumb: 1rem;
  display: grid;
  flex: 1;
  grid-template-columns: 4rem minmax(0, 1fr) auto;
  align-items: center;
  column-gap: 0.6rem;
  min-width: 0;
}

.portrait { display: grid; grid-row: 1 / 3; padding: 0.2rem; border-radius: var(--radius); }

.lane p { display: flex; align-items: baseline; justify-content: space-between; gap: 0.5rem; line-height: 1.2; white-space: nowrap; }
.lane strong { overflow: hidden; text-overflow: ellipsis; }

.track { grid-column: 2; }

/* The track has no filled side, since a drift is measured from its middle. */
.track input {
  appearance: none;
  display: block;
  width: 100%;
  height: 1.25rem;
  min-height: 0;
  margin: 0;
  background: linear-gradient(90deg, #5b8791, #5a4d45 50%, #c99a3c) center / 100% 3px no-repeat;
  cursor: ew-resize;
}

.track input::-webkit-slider-thumb { appearance: none; width: var(--thumb); height: var(--thumb); border-radius: 50%; background: var(--brass); }
.track input::-moz-range-thumb { width: var(--thumb); height: var(--thumb); border: 0; border-radius: 50%; background: var(--brass); }

.notches { position: relative; height: 0.8rem; margin-inline: calc(var(--thumb) / 2); color: var(--muted-foreground); font-size: 0.68rem; line-height: 0.8rem; }
.notches span { position: absolute; translate: -50%; padding-inline: 0.2rem; border-radius: 0.4rem; }
.notches .chosen { z-index: 1; background: var(--brass); color: #2b1d1a; font-weight: 700; }

.outlook { color: var(--brass); font: italic 1.05rem var(--font-heading); text-align: center; overflow-wrap: anywhere; }
