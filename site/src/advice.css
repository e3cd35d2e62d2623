.offer { display: grid; min-width: 8em; }
