.name { width: 8rem; min-width: 0; height: 1.9rem; min-height: 0; padding-block: 0; }
.fit { white-space: nowrap; }

.desk { display: grid; grid-template-columns: 3.5rem minmax(0, 1fr); gap: 0.5rem; }
.desk > small { align-self: center; margin: 0; font-size: 0.75rem; text-align: center; }

.movements {
  display: grid;
  grid-template-columns: repeat(4, minmax(0, 1fr)) auto auto;
  gap: 0.75rem;
}

.movements label {
  display: grid;
  grid-template: auto 1.25rem / minmax(0, 1fr);
  align-items: center;
  gap: 0;
  margin: 0;
  font-size: 0.8rem;
  line-height: 1.2;
}

.movements input { margin: 0; }
.movements .amount { width: 100%; height: 1.25rem; min-height: 0; }

.stable { display: grid; grid-template-columns: repeat(6, minmax(0, 1fr)); gap: 0.4rem; }

.stable button {
  display: grid;
  padding: 0.15rem 0.35rem;
  border-radius: 0.4rem;
  background: #cdb893;
}

.stable button:hover { background: #f8ecd0; }

@media (max-width: 34rem) {
  .desk { grid-template-columns: minmax(0, 1fr); }
  .desk > small { text-align: start; }

  /* The switches go below the sliders, which would be too short beside them. */
  .movements { grid-template-columns: repeat(4, minmax(0, 1fr)); }
}
