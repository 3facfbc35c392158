.toolbar { display: flex; align-items: center; gap: 0.15rem; margin-inline-start: auto; }
.primary { margin-inline-start: 0.4rem; }

/* Here the pad is far down the page, and Undo should still be within reach. */
@media (max-width: 56rem) {
  .toolbar {
    position: sticky;
    top: 0.25rem;
    z-index: 2;
    flex-wrap: wrap;
    justify-content: center;
    width: fit-content;
    margin: 0.5rem auto;
    padding: 0.25rem;
    border-radius: 0.8rem;
    background: #2d201d;
    box-shadow: 0 0.2rem 0.8rem #0008;
  }
}

/* Without the printer, it's still one row on the narrowest phone. */
@media (max-width: 22rem) {
  .primary :global(svg) { display: none; }
}
