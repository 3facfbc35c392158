@import "stet/look";

@palette { color: #eab238; gray: warm }

:root {
  --font-heading: "Iowan Old Style", "Palatino Linotype", Palatino, Georgia, "Liberation Serif", serif;
  --brass: #e9c372;
}

.panel {
  display: grid;
  grid-template-columns: minmax(0, 1fr);
  gap: 0.5rem;
  padding: 0.6rem 0.9rem 0.75rem;
  border: 1px solid #e9c37226;
  border-radius: 0.8rem;
  background: #221816;
}

.panel > header { display: flex; align-items: center; gap: 0.5rem; }
.panel > *, header > * { margin-block: 0; }
.panel h2 { margin-inline-end: auto; font: 600 1.25rem var(--font-heading); letter-spacing: 0; white-space: nowrap; }

@media screen { html { background: #160f0e; color-scheme: dark; } }
@media print { html, body { background: none; } }
@page { size: portrait; margin: 10mm; }
