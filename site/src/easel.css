.desk { display: grid; grid-template-columns: 3.5rem minmax(0, 1fr); gap: 0.5rem; }
.under { grid-column: -2; }

@media (max-width: 34rem) {
  .desk { grid-template-columns: minmax(0, 1fr); }
}
