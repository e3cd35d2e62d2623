strong { color: var(--pinned); }
