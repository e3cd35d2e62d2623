header { padding-bottom: 0.6rem; text-align: center; }
svg { display: block; width: 100%; max-width: 17rem; margin: 0 auto 0.3rem; }

h1 { margin: 0; font-size: 1.45rem; line-height: 1.15; letter-spacing: 0; }
p { margin: 0.2rem 0 0; color: var(--faded-ink); font-size: 0.86rem; font-style: italic; line-height: 1.25; }

.sky { stroke: var(--rule); stroke-width: 0.6; }
.line { fill: none; stroke: var(--ink); stroke-width: 0.7; }
.hull { fill: var(--ink); }
.strake { stroke: var(--paper); stroke-width: 0.6; }
.house { fill: var(--plate); stroke: var(--ink); stroke-width: 0.9; }
.windows { stroke: var(--ink); stroke-width: 2; stroke-dasharray: 2 2; }
