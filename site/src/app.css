.almanac {
  display: grid;
  grid-template-columns: 19rem minmax(0, 1fr);
  max-width: 112rem;
  margin: 0 auto;
  background: none;
}

/* The controls scroll by themselves, so that the plates stay in sight while any is adjusted. */
.margin {
  position: sticky;
  top: 0;
  height: 100dvh;
  padding: 0.8rem 1rem 2rem;
  overflow-y: auto;
  scrollbar-gutter: stable;
  scrollbar-width: thin;
  scrollbar-color: var(--rule) transparent;
  border-right: 3px double var(--ink);
}

main { display: flex; flex-direction: column; gap: 0.7rem; padding: 0.8rem 1.1rem 3rem; }

.plates { display: grid; grid-template-columns: minmax(0, 1fr); gap: 0.7rem; }

@media (min-width: 76rem) {
  .plates { grid-template-columns: repeat(2, minmax(0, 1fr)); grid-template-rows: auto 1fr; }
  .plates :global(#ribbons) { grid-row: span 2; }
}

.appendix { display: flex; flex-direction: column; gap: 0.7rem; }
.particulars :global(.running-total) { display: none; }

/* In one column, the plates come before the finer controls, which carry the total with them. */
@media (max-width: 56rem), print {
  .almanac { display: flex; flex-direction: column; gap: 0.7rem; padding: 0.8rem 0.6rem 0; }
  .margin, main { display: contents; }
  .particulars { order: 1; }
  .appendix { order: 2; }
  .particulars :global(.running-total) { display: block; }
}
