.chosen { fill: var(--highlight); }
.point, .lost { fill: var(--ink); }
.drawing .initial { font-size: 10.5px; }

.arrow { fill: none; stroke: var(--ink); stroke-width: 1.6; }
