.toolbar { display: flex; align-items: center; gap: 0.15rem; margin-inline-start: auto; }
.primary { margin-inline-start: 0.4rem; }
label { position: relative; margin: 0; }
label:has(:focus-visible) { outline: 2px solid var(--brass); }
