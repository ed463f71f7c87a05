.notes { width: 38rem; }
header { display: flex; align-items: center; justify-content: space-between; }
h2 { margin: 0; font: 600 1.4rem var(--font-heading); }
ul { display: grid; gap: 0.6rem; padding: 0; }
li { display: grid; grid-template-columns: 1.4rem 1fr; gap: 0.75rem; }
li :global(svg) { width: 1.4rem; height: 1.4rem; color: var(--sun); }
li p { margin: 0; }
