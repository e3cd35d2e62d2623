.plate {
  min-width: 0;
  padding: 0.9rem 1.25rem 1rem;
  background: var(--plate);
  border: 2px solid var(--ink);
  outline: 1px solid var(--ink);
  outline-offset: -6px;
  break-inside: avoid;
}

h2 { margin: 0 0 0.4rem; font-size: 1.2rem; font-style: italic; font-weight: 400; text-align: center; }
h2 span { margin-right: 0.3rem; font-style: normal; }

.key {
  display: flex;
  flex-wrap: wrap;
  justify-content: center;
  gap: 0.1rem 0.6rem;
  margin: 0.3rem 0 0;
  padding: 0;
  font-size: 0.82rem;
}

.key li { display: flex; align-items: center; gap: 0.35rem; margin: 0; }
.key svg { flex: none; overflow: visible; }

.plate :global(.caption) {
  min-height: 2lh;
  margin: 0.45rem 0 0;
  font-size: 0.92rem;
  font-style: italic;
  line-height: 1.3;
  text-align: center;
  text-wrap: balance;
}

@media (max-width: 40rem) {
  .plate { padding-inline: 0.8rem; }
}
