section { color: var(--pinned); }
strong { color: inherit; }
