h2 small { font: 0.8rem var(--font-sans); }
.gauges { color: var(--sun); font-variant-numeric: tabular-nums; }

.choices { display: grid; grid-auto-columns: 1fr; grid-auto-flow: column; gap: 0.25rem; }
.choices button { flex-direction: column; gap: 0; height: auto; padding: 0.3rem 0; }
.choices small { color: var(--muted-foreground); font-size: 0.72rem; font-weight: 400; }
.choices [aria-pressed="true"] { border-color: var(--sun); background: #f6c56222; color: var(--sun); }

.links { display: flex; flex-wrap: wrap; align-items: center; gap: 0.2rem 0.75rem; }
