.bar { display: block; width: clamp(7rem, 100vw - 72rem, 26rem); overflow: visible; }

button { white-space: nowrap; text-decoration: underline dotted; text-underline-offset: 3px; }
button[aria-pressed="true"] { background: none; font-weight: 700; text-decoration: none; }

.best { font-weight: 700; }
.best::before { content: "☞ " / "Cheapest: "; line-height: 1; }
