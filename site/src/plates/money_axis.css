.reading text { font-size: 14px; font-weight: 700; }
.reading circle { fill: var(--plate); stroke: var(--ink); stroke-width: 2; }
