svg {
  position: absolute;
  inset: 0;
  width: 100%;
  height: 100%;
  pointer-events: none;
  user-select: none;
}

path { fill: none; stroke-linecap: round; }
.scale { stroke: #160f0ee6; stroke-width: 4; }
.wanted { stroke: var(--brass); stroke-width: 1.2; }
.knob { fill: #fffaf0; }
.stop circle { fill: #160f0e; stroke: var(--brass); stroke-width: 0.3; }

.stop text {
  fill: #fffaf0;
  font-size: 3.2px;
  font-weight: 700;
  text-anchor: middle;
  dominant-baseline: central;
}

.chosen circle { fill: var(--brass); stroke: #160f0e; }
.chosen text { fill: #160f0e; }
