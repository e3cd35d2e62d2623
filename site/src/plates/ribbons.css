.margins { padding: 0 80px 0 24px; }
.truck { fill: var(--faded-ink); }
.own-date { fill: var(--ink); }
.total text { font-style: italic; }
.total .sum { font-style: normal; font-weight: 700; }
.pinned-inside, .pinned-outside { fill: var(--pinned); }

.ribbon { cursor: pointer; }
.band { fill: transparent; }
.ribbon:hover .band { fill: color-mix(in srgb, var(--highlight) 45%, transparent); }
.ribbon.chosen .band { fill: var(--highlight); }
