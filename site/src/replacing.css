/* The browser's own Print command should still print the disc, and not the question. */
@media print { .confirm { display: none; } }
