.hero {
  display: grid;
  grid-template-columns: 3fr 2fr;
  gap: 2rem;
  align-items: center;
  padding: clamp(1.5rem, 5vw, 3.5rem);
  border-radius: 1.5rem;
  background: var(--night);
  color: var(--foreground);
}

.pitch > *, .promises li > * { margin: 0; }
.pitch { display: grid; gap: 1.25rem; }
h1 { font-size: clamp(1.9rem, 4.5vw, 3rem); line-height: 1.1; text-wrap: balance; }
.pitch p { font-size: 1.1rem; max-width: 32rem; }
.pitch :is(.button, button) { height: 2.6rem; padding-inline: 1.1rem; }
.pitch button { background: #ffffff1f; }
small, figcaption, .promises p { color: var(--muted-foreground); }
figure { margin: 0 auto; width: min(100%, 20rem); text-align: center; }
figcaption { font-size: 0.85rem; text-wrap: balance; }

.promises {
  display: grid;
  grid-template-columns: repeat(auto-fit, minmax(15rem, 1fr));
  gap: 2rem;
  padding: 1rem 0.5rem;
  list-style: none;
}

.promises li { display: grid; gap: 0.4rem; align-content: start; margin: 0; }
.promises :global(svg) { width: 1.5rem; height: 1.5rem; color: var(--primary-text); }
.promises h2 { font-size: 1.05rem; }

@media (max-width: 44rem) {
  .hero { grid-template-columns: 1fr; }
  .pitch .row > * { flex: auto; }
}
