fieldset {
  display: grid;
  gap: 0.28rem;
  min-width: 0;
  margin: 0 0 0.7rem;
  padding: 0.3rem 0 0;
  border: 0;
  border-top: 1px solid var(--ink);
  font-size: 0.94rem;
}

fieldset, .stepper { --field-height: 1.7rem; }

@media (pointer: coarse) {
  fieldset, .stepper { --field-height: 2.4rem; font-size: 1rem; }
}

legend { float: none; width: auto; margin: 0 auto; padding: 0 0.6rem; }

fieldset :global(.line) { display: flex; align-items: baseline; gap: 0.3rem; }
.stepper { display: flex; }
.stepper button { width: var(--field-height); padding: 0; }
.stepper input { border-inline: 0; }
.with-unit { display: flex; align-items: baseline; gap: 0.2rem; }

.count { width: 2.2rem; text-align: center; appearance: textfield; }
.count::-webkit-inner-spin-button { display: none; }
.decimal { width: 4.6rem; text-align: right; }
.entry-help { flex-basis: 100%; color: var(--demurrage); font-size: 0.84rem; line-height: 1.25; }
fieldset :global(.line:has(.entry-help)) { flex-wrap: wrap; }

fieldset :global(.leader) { flex: 1; border-bottom: 1px dotted var(--faded-ink); }
fieldset :global(small) { color: var(--faded-ink); font-size: 0.84rem; font-style: italic; line-height: 1.25; }
fieldset :global(input[type="date"]) { width: 9.2rem; }
fieldset :global(input), .count { padding: 0 0.35rem; background: var(--plate); }

fieldset :global(input), fieldset :global(button), .stepper > * {
  height: var(--field-height);
  min-height: 0;
  border-color: var(--faded-ink);
  box-shadow: none;
  font-size: inherit;
}
