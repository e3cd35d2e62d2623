section { container-type: inline-size; }

dl { display: grid; grid-template-columns: 1.2fr repeat(4, 1fr); gap: 0.6rem 0; margin: 0; }
dt { display: flex; align-items: center; gap: 0.4rem; color: var(--ink); }
dd { margin: 0; line-height: 1.2; }

.part { padding-left: 0.8rem; border-left: 1px solid var(--rule); }
.figure { font-size: 1.25rem; }
.total .figure { padding-right: 0.8rem; font-size: 2.2rem; font-weight: 700; line-height: 1.1; }
.change { font-size: 0.82rem; font-weight: 700; }
.change::after { content: " vs. pinned"; color: var(--pinned); font-style: italic; font-weight: 400; }
.gloss { color: var(--faded-ink); font-size: 0.82rem; font-style: italic; }

@container (max-width: 50rem) {
  dl { grid-template-columns: 1fr 1fr; }
  .total { grid-column: 1 / -1; text-align: center; }
  .total dt { justify-content: center; }
}

.running-total {
  position: sticky;
  top: 0;
  z-index: 3;
  margin: 0 0 0.6rem;
  padding: 0.4rem;
  background: var(--ink);
  color: var(--plate);
  text-align: center;
}
