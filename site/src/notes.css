section { padding: 0.8rem 0.4rem; }

h2 {
  margin: 0 0 0.8rem;
  padding-bottom: 0.4rem;
  border-bottom: 3px double var(--ink);
  font-size: 0.85rem;
  text-align: center;
}

ol {
  margin: 0;
  padding: 0;
  columns: 18rem;
  column-gap: 2rem;
  column-rule: 1px solid var(--rule);
  font-size: 0.95rem;
  line-height: 1.35;
  list-style: lower-roman inside;
}

li { margin: 0 0 0.6rem; break-inside: avoid; }
