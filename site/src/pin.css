/* There's room for either of its labels. */
#pin { min-width: 10.5em; }
