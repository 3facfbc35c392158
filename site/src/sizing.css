header, .choices, label { display: flex; align-items: center; gap: 0.5rem; }
header, .choices { flex-wrap: wrap; }
.choices { column-gap: 1rem; }
select { width: auto; min-height: 0; height: 1.9rem; padding-block: 0; }
.figures { font-size: 0.8rem; text-align: center; font-variant-numeric: tabular-nums; }
