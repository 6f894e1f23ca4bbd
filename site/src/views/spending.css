.months { display: flex; margin: 2rem 0 0.5rem; padding: 0; list-style: none; }
.months li { flex: 1; min-width: 0; margin: 0; text-align: center; }
.months small { color: var(--muted-foreground); }

.column { position: relative; height: 10rem; border-bottom: 1px solid var(--input); }
.bar { position: absolute; inset: auto 18% 0; border-radius: 0.35rem 0.35rem 0 0; background: var(--violet); }
.bar.over { background: var(--destructive); }
.line { position: absolute; inset-inline: 0; border-top: 1.5px dashed var(--muted-foreground); }

.amount {
  position: absolute;
  z-index: 1;
  bottom: calc(100% + 0.15rem);
  left: 50%;
  translate: -50%;
  background: var(--background);
  font-size: 0.8rem;
  line-height: 1.2;
  white-space: nowrap;
}

/* A phone has room for the amounts of six months side by side, so the rest go on a second row. */
@media (max-width: 44rem) {
  .months { flex-wrap: wrap; row-gap: 2rem; }
  .months li { flex: 0 0 calc(100% / 6); }
  .column { height: 5rem; }
  .amount { font-size: 0.7rem; }
}
