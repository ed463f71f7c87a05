.close-up { display: grid; grid-template-columns: minmax(0, 1fr); gap: 0.5rem; }
header { display: flex; flex-wrap: wrap; align-items: baseline; gap: 0 0.6rem; }
h3 { margin: 0 auto 0 0; font: 600 1.15rem var(--font-heading); letter-spacing: 0; }
ul { padding: 0; list-style: none; }
li { margin: 0; }
b { font-variant-numeric: tabular-nums; }
.link[aria-pressed="true"] { font-weight: 700; }

.lift, .facts { display: flex; flex-wrap: wrap; gap: 0.1rem 1.25rem; }
.piston-day { display: grid; grid-template-columns: minmax(0, 1fr); gap: 0.35rem; padding-top: 0.5rem; border-top: 1px solid #ffffff26; }
.marks { display: flex; gap: 0.6rem; }
