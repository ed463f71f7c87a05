.traces { grid-area: traces; grid-template-columns: minmax(0, 1fr); }
.scroller { display: grid; gap: 0.2rem; overflow-x: auto; }
.line { display: grid; grid-template-columns: 6.5rem minmax(0, 1fr); gap: 0.4rem; min-width: 46rem; }
.days { display: grid; grid-template-columns: repeat(7, minmax(0, 1fr)); }
.waiting { padding: 1.2rem; text-align: center; }

/* The browser would scroll to keep these still as a day opens or closes, and so move the picture. */
.traces > :global(*) { overflow-anchor: none; }

.forecast > * {
  display: flex;
  align-items: center;
  justify-content: center;
  gap: 0.35rem;
  height: auto;
  min-height: 0;
  margin-inline: 1px;
  padding: 0;
  color: var(--sun);
  border: 0;
  font: inherit;
}

.forecast .cloudy { color: #a4b2c6; }
.forecast button:focus-visible { outline-offset: -2px; }
.forecast [aria-pressed="true"] { background: var(--sun); color: #1c1710; font-weight: 600; }
.forecast [aria-pressed="true"]:focus-visible { outline: 2px solid #1c1710; outline-offset: -4px; }

/* With one day open, nothing has to line up with the names, so they fit any window. */
.one-day .line { min-width: 0; }

@media (width < 36rem) {
  .one-day .line { grid-template-columns: minmax(0, 1fr); }
  .one-day .forecast > * { flex-direction: column; gap: 0; height: 2.75rem; }
}

.teeth > span { padding-inline: 0.4rem; font-weight: 500; }
.teeth b { text-align: center; }

.name { flex-direction: column; align-items: start; gap: 0; height: 3.5rem; padding: 0 0.4rem; }
.name small { font-weight: 400; }

.reports { min-height: 1lh; font-size: 0.75rem; }
.reports p { display: flex; flex-wrap: wrap; align-content: start; justify-content: center; column-gap: 0.4rem; }
.reports p + p { border-left: 1px solid #ffffff26; }
