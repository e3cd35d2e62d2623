@import "stet/look";

@palette { color: #1f4a66; gray: warm; buttons: ink }

:root {
  --paper: #efe5cc;
  --plate: #faf4e3;
  --ink: #2a2118;
  --faded-ink: #665844;
  --rule: #bfae8a;
  --highlight: #ecd9a0;
  --demurrage: #a3311f;
  --detention: #1f4a66;
  --storage: #b9820f;
  --haulage: #7c7461;
  --pinned: #14663a;

  --font-sans: "Iowan Old Style", "Palatino Linotype", Palatino, Georgia, "Liberation Serif", serif;
  --font-heading: var(--font-sans);
  --font-size: 1rem;
  --radius: 0px;

  --background: var(--paper);
  --card: var(--plate);
  --popover: var(--plate);
  --foreground: var(--ink);
  --primary-text: var(--detention);
  --muted-foreground: var(--faded-ink);
  --border: var(--rule);
}

body {
  background: var(--paper);
  color: var(--ink);
  font-variant-numeric: lining-nums tabular-nums;
}

button:where(:not(th *, .plain, .toast *)) {
  min-height: 2rem;
  background: var(--plate);
  border: 1px solid var(--faded-ink);
  color: var(--ink);
  white-space: nowrap;

  &:hover:enabled { background: var(--highlight); }
  &.primary { background: var(--ink); color: var(--plate); }
  &.primary:hover:enabled { background: var(--faded-ink); }
}

/* A ruled line of words with its buttons. */
.notice {
  display: flex;
  flex-wrap: wrap;
  align-items: center;
  gap: 0.4rem 0.5rem;
  padding-top: 0.55rem;
  border-top: 1px solid var(--rule);

  p { flex: 1 1 22rem; margin: 0; line-height: 1.3; }

  /* Where a button is across the page depends on none of the words. */
  .buttons {
    display: flex;
    flex-wrap: wrap;
    justify-content: end;
    align-self: start;
    gap: inherit;
    margin-left: auto;
  }
}

.capitals {
  font-size: 0.75rem;
  font-weight: 700;
  letter-spacing: 0.16em;
  text-transform: uppercase;
}

/* A drawing has no viewBox. It places things across in percentages and down in pixels, so its
   lettering and hatching keep their size at any width. Labels hang outside it, in its margins. */
.drawing { display: block; width: 100%; }
.drawing, .drawing svg { overflow: visible; }
.drawing text { fill: var(--ink); font-size: 12.5px; }
.drawing text.faded { fill: var(--faded-ink); }
.drawing .rule { stroke: var(--ink); shape-rendering: crispEdges; }
.drawing .hairline { stroke: var(--rule); stroke-dasharray: 1 3; shape-rendering: crispEdges; }

/* The patterns are in src/plates/inks.stet. */
.closed-day { fill: url(#closed); }
.inked { stroke-width: 0.8; }
.inked.demurrage { fill: url(#demurrage-first); stroke: var(--demurrage); }
.inked.demurrage.free { fill: #f8e3d2; }
.inked.demurrage.second { fill: url(#demurrage-second); }
.inked.demurrage.last { fill: #7d2012; }
.inked.detention { fill: url(#detention-first); stroke: var(--detention); }
.inked.detention.free { fill: #e0eae6; }
.inked.detention.second { fill: url(#detention-second); }
.inked.detention.last { fill: #15364c; }
.inked.storage { fill: #e3b041; stroke: var(--storage); }
.inked.haulage { fill: url(#haulage); stroke: var(--haulage); }
.unloading-mark { fill: var(--ink); stroke: var(--plate); }
.pinned-line { stroke: var(--pinned); stroke-width: 2.2; stroke-linecap: round; }
.pinned-line.riser { stroke-width: 1.2; }
.pinned-casing { stroke: var(--plate); stroke-width: 6; stroke-linecap: round; }
.pinned-casing.riser { stroke-width: 4; }

table { white-space: nowrap; }
.plate :is(th, td) { height: auto; padding: 0.25rem 0.5rem; }

.plate thead th {
  background: var(--plate);
  border-bottom: 1px solid var(--ink);
  color: var(--ink);
  font-size: 0.9rem;
  font-style: italic;
}

.plate tr { --row-background: var(--plate); }
.plate tr:has([aria-pressed="true"]) { --row-background: var(--highlight); }
