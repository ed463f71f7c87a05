.close-up { display: grid; grid-template-columns: minmax(0, 1fr); gap: 0.5rem; }
header { display: flex; flex-wrap: wrap; align-items: baseline; gap: 0 0.6rem; }
h3 { margin: 0 auto 0 0; font: 600 1.15rem var(--font-heading); letter-spacing: 0; }
ul { padding: 0; list-style: none; }
li { margin: 0; }
b { font-variant-numeric: tabular-nums; }
.link[aria-pressed="true"] { font-weight: 700; }

.lift, .facts { display: flex; flex-wrap: wrap; gap: 0.1rem 1.25rem; }
.piston-day { display: grid; grid-template-columns: minmax(0, 1fr); gap: 0.35rem; padding-top: 0.5rem; border-top: 1px solid #ffffff26; }
.marks { display: flex; gap: 0.6rem; }

/* The scales lie over the plot, with their labels in its margins, and let every click through. */
.chart { position: relative; margin: 0 1.1rem 1.1rem 2.4rem; color: var(--muted-foreground); font-size: min(0.7rem, 2.8vw); }
.degrees, .hour, .melts, .chart span { position: absolute; white-space: nowrap; pointer-events: none; }
.degrees { inset-inline: 0; border-top: 1px solid #ffffff14; }
.degrees span { right: 100%; padding-right: 0.25rem; translate: 0 -50%; }
.hour { inset-block: 0; border-left: 1px solid #ffffff14; }
.hour span { top: 100%; translate: -50% 0; }
.melts { right: 0.3rem; color: #ffd9d4; text-shadow: 0 0 3px #000; translate: 0 -50%; }

/* The bars have the chart's colors for sun that was received, and lost to the machine. */
.shares li { display: grid; grid-template-columns: 7.5rem 2.5rem minmax(0, 20rem); align-items: center; gap: 0.5rem; }
.shares b { text-align: right; }
.bar { height: 0.6rem; border-radius: 2px; background: #9272e0; }
.shares li:first-child .bar { background: #9a7428; }
