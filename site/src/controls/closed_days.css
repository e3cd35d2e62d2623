.week { display: grid; grid-template-columns: repeat(7, 1fr); gap: 2px; font-size: 0.82rem; }
.week button { min-width: 0; padding: 0; }
.week button[aria-pressed="true"] { background: var(--ink); color: var(--plate); }

.action { width: 4.6rem; padding: 0; }
s, em { color: var(--faded-ink); }
em { height: var(--field-height); line-height: var(--field-height); text-align: center; }
form { flex-direction: row; }
