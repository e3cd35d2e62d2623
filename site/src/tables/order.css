.days { max-width: 44rem; margin-inline: auto; }
.days :global(tr:has(.own)) { --row-background: var(--highlight); }

.own { font-weight: 700; }
.own::after { content: "\a0▲" / ", your own date"; font-size: 0.7em; }

.booking { display: flex; align-items: center; gap: 0.3rem; }

/* A control that takes the focus stops short of the total, which would cover it. */
.booking :global(:is(input, button)) { scroll-margin-top: 3.5rem; }

@media (max-width: 40rem) {
  .days :global(:is(th, td)) { padding-inline: 0.15rem; font-size: 0.85rem; white-space: normal; }
}
