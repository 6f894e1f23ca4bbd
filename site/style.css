@import "stet/look";

@palette { color: #6d4fd8 }

/* Gold always means the featured prize or a raised chance, and violet means progress. */
:root {
  --radius: 0.7rem;
  --gold: light-dark(#e09b12, #f5c04e);
  --gold-text: light-dark(#8a5a00, #f5c04e);
  --violet: light-dark(#6d4fd8, #a48dff);
  --teal: light-dark(#168a9c, #5cc8d7);
  --track: light-dark(#dcd8ea, #443f5c);
  --night:
    radial-gradient(60% 90% at 85% 10%, #4a2f9e99, transparent),
    radial-gradient(50% 70% at 0% 100%, #1d3a7a77, transparent),
    #16122b;
}

body { font-variant-numeric: tabular-nums; }
.brand svg { color: #ffd98a; }
.tools { --gap: 0.1rem; flex: none; flex-wrap: nowrap; }

/* Just above a phone's width, the top bar has no room for six links with their icons. */
@media (48rem < width <= 56rem) {
  .shell > header nav svg { display: none; }
}

/* Whatever floats over the page may lie on a button that logs draws, so presses go through it. */
.toasts, .toasts *, .tip, #notices, #notices p { pointer-events: none; }

/* A toast goes by itself. Its × can't be pressed, so it shows only for the keyboard. */
.toast-dismiss:not(:focus) { opacity: 0; }

/* A pile of these would hide the buttons on a phone. The newest comes first. */
.toast[data-kind=success] ~ .toast[data-kind=success] { display: none; }

/* The notice of a failed save stays until it's dismissed, so its button goes over the top bar. */
#notices { inset-block: 0 auto; margin-block: 0; }
#notices p { align-items: start; }
#notices button { pointer-events: auto; }

/* For a table's cell whose words mustn't be cut off. */
.wrapped { white-space: normal; overflow-wrap: anywhere; }

.sample-notice {
  display: flex;
  flex-wrap: wrap;
  gap: 0.5rem 1rem;
  align-items: center;
  justify-content: space-between;
  padding: 0.5rem 0.6rem 0.5rem 1rem;
  border-radius: var(--radius);
  background: var(--selected);
}

.sample-notice button { background: var(--background); }

/* A low card with one of her settings, and then the buttons that change it. */
.setting { display: flex; flex-wrap: wrap; gap: 0.75rem 2rem; align-items: center; padding-block: 0.9rem; }
.setting > * { max-width: none; margin: 0; }
.setting > :first-child { flex: 1 1 18rem; }
.setting p { display: flex; flex-wrap: wrap; gap: 0 0.75rem; align-items: baseline; margin: 0; }
.setting strong { font-size: 1.15rem; }

/* These words are short enough to keep their button beside them on a phone. */
.setting.free-draws > :first-child { flex-basis: 0%; }

.pool-cards {
  display: grid;
  grid-template-columns: repeat(auto-fill, minmax(min(100%, 21rem), 1fr));
  gap: 1rem;
}

.pair { display: grid; grid-template-columns: repeat(2, minmax(0, 1fr)); gap: 0.75rem; align-items: end; }
.pair :is(input, select) { min-width: 0; width: 100%; }

/* A field's message comes just after its label. It gets a row of its own, under that field. */
:has(> .field-error) { grid-auto-flow: dense; }
.field-error { grid-column: 1 / -1; margin-top: 0; }
.pair > label:nth-of-type(odd) + .field-error { padding-inline-end: 50%; }
.pair > label:nth-of-type(even) + .field-error { padding-inline-start: calc(50% + 0.375rem); }
input:user-invalid, .input:has(input:user-invalid) { border-color: var(--destructive); }
main section { border-top: 1px solid var(--border); }

.luck-cards {
  display: grid;
  grid-template-columns: repeat(auto-fit, minmax(min(100%, 24rem), 1fr));
  gap: 1rem;
}

.backup { display: grid; gap: 0.5rem; }
.backup > * { width: 100%; margin: 0; }
