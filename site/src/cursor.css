/* A pointer goes straight through these to the pad. */
button, small { position: absolute; opacity: 0; pointer-events: none; }
button:focus, button:focus + small { opacity: 1; }

button {
  width: 0.9rem;
  height: 0.9rem;
  min-height: 0;
  border: 2px solid #2b1d1a;
  border-radius: 50%;
  outline: 2px solid #fffaf0;
  outline-offset: 0;
  translate: -50% -50%;
}

button[aria-pressed="true"] { background: var(--brass); }

small {
  inset: calc(100% + 0.2rem) 0 auto;
  z-index: 1;
  padding: 0.6rem 0.4rem;
  border-radius: var(--radius);
  background: #2d201d;
  font-size: 0.75rem;
  text-align: center;
}
