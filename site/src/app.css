/* The page is only as wide as leaves room for the first traces under the cave. */
main {
  max-width: max(68rem, (100vh - 17rem) * 1.75 + 22rem);
  margin-inline: auto;
  padding: 0 1rem 2rem;
}

header { display: flex; flex-wrap: wrap; align-items: center; gap: 0.25rem 1rem; padding-block: 0.5rem; }
h1 { margin-right: auto; letter-spacing: 0; color: var(--sun); font-size: 1.35rem; }

.bench {
  display: grid;
  grid-template: "theater side" auto "traces side" 1fr / minmax(0, 1fr) 21rem;
  align-items: start;
  gap: 0.75rem;
}

.theater { grid-area: theater; }
aside { grid-area: side; display: grid; gap: 0.75rem; }
