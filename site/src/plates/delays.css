.chosen { fill: var(--highlight); }
.point, .lost { fill: var(--ink); }
.drawing .initial { font-size: 10.5px; }

.arrow { fill: none; stroke: var(--ink); stroke-width: 1.2; }

/* The outline keeps the figure readable where it crosses a column. */
.jump text { font-style: italic; stroke: var(--plate); stroke-width: 4px; paint-order: stroke; }
