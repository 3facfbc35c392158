.controls, .buttons, label { display: flex; align-items: center; gap: 0.25rem; }
.controls { flex-wrap: wrap; justify-content: center; column-gap: 1rem; }
.toggle { width: 5.75rem; }
label { gap: 0.6rem; }
.speed { width: 7rem; }
.readout { margin: 0; min-width: 8.5rem; text-align: center; font-variant-numeric: tabular-nums; }
