.tools { display: grid; grid-auto-columns: minmax(0, 1fr); grid-auto-flow: column; gap: 0.25rem; }

.tool {
  position: relative;
  flex-direction: column;
  gap: 0.2rem;
  height: auto;
  padding: 0.55rem 0 0.35rem;
  font-size: 0.75rem;
}

.tool :global(svg) { width: 1.25rem; height: 1.25rem; }
.tool[aria-pressed="true"] { border-color: var(--sun); background: #f6c56222; color: var(--sun); }
.spares { position: absolute; top: 1px; right: 4px; color: var(--sun); font-weight: 700; }

/* There's always room for two lines, so that nothing below it jumps. */
.advice { min-height: 2lh; }
