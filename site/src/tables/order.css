.days { max-width: 44rem; margin-inline: auto; }
.days :global(tr:has(.own)) { --row-background: var(--highlight); }

/* A day is as wide with its mark as without, or the first booking would move every button. */
.day { display: block; width: clamp(3.7em, 100vw - 20rem, 7.5em); }
.own { font-weight: 700; }
.own::after { content: "\a0▲" / ", your own date"; font-size: 0.7em; }

/* There's always room to clear a date, so that no button moves from under a finger. */
.booking { display: grid; grid-template-columns: max-content 1.7rem; }
.clear { display: grid; flex: none; place-items: center; width: 1.7rem; min-height: 1.7rem; }

ul { width: fit-content; margin: 0 auto; padding: 0; font-size: 0.92rem; line-height: 1.3; }
li { display: flex; align-items: center; justify-content: space-between; gap: 0.3rem; margin: 0.2rem 0 0; }
li em { color: var(--faded-ink); }

/* A line is as tall once it's cleared as it was with its button. */
li { min-height: 1.7rem; }
@media (max-width: 40rem) { li { min-height: 2lh; } }

.actions { display: flex; flex-wrap: wrap; justify-content: center; gap: 0.5rem; margin-top: 0.4rem; }

/* A control that takes the focus stops short of the total, which would cover it. */
.booking :global(:is(input, button)) { scroll-margin-top: 3.5rem; }

@media (max-width: 40rem) {
  .days :global(:is(th, td)) { padding-inline: 0.15rem; font-size: 0.85rem; white-space: normal; }
  .days .booking :global(.stepper > *) { width: 1.8rem; }
}
