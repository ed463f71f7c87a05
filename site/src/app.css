/* The page is only as wide as leaves room for the first traces under the cave. */
main {
  max-width: max(68rem, (100vh - 17rem) * 1.75 + 22rem);
  margin-inline: auto;
  padding: 0 1rem 2rem;
}

header { display: flex; flex-wrap: wrap; align-items: center; gap: 0.25rem 1rem; padding-block: 0.5rem; }
h1 { margin: 0 auto 0 0; letter-spacing: 0; color: var(--sun); font-size: 1.35rem; }

.bench {
  display: grid;
  grid-template: "theater side" auto "traces side" 1fr / minmax(0, 1fr) 21rem;
  align-items: start;
  gap: 0.75rem;
}

.theater { grid-area: theater; }
aside { grid-area: side; align-self: stretch; display: flex; flex-direction: column; gap: 0.75rem; }
.extras { display: flex; }

@media (width < 66rem) {
  header :global([role="tablist"]) { order: 1; width: 100%; }
}

/* In one column, the briefing comes first, and the tools stay next to the cave. */
@media (width < 58rem) {
  main { padding-inline: 0.5rem; }
  h1 { font-size: 1.2rem; }
  .bench { display: flex; flex-direction: column; align-items: stretch; }
  aside { display: contents; }
  aside :global(.briefing) { order: -1; }
}
