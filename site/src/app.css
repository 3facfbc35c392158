.workshop {
  min-height: 100dvh;
  padding: 0.75rem 1.5rem;
  background: radial-gradient(70rem 50rem at 28% 45%, #3a1b1d, #160f0e 75%);
}

header, main { max-width: 110rem; margin-inline: auto; }
header { display: flex; flex-wrap: wrap; align-items: center; gap: 0.25rem 1rem; margin-bottom: 0.75rem; }
h1 { color: var(--brass); font-size: 1.9rem; font-style: italic; font-weight: 600; letter-spacing: 0; }
.toolbar { display: flex; gap: 0.25rem; margin-inline-start: auto; }

main { display: grid; grid-template-columns: minmax(0, 4fr) minmax(29rem, 3fr); gap: 2rem; align-items: start; }
.stage { display: grid; gap: 1rem; position: sticky; top: 1rem; }
.bench { display: grid; grid-template-columns: minmax(0, 1fr); gap: 0.6rem; }

@media (max-width: 56rem) {
  .workshop { padding-inline: 0.75rem; }
  main { grid-template-columns: minmax(0, 1fr); gap: 1rem; }
  .stage { position: static; }
}
