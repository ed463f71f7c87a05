.traces { grid-area: traces; grid-template-columns: minmax(0, 1fr); }
.scroller { display: grid; gap: 0.2rem; overflow-x: auto; }
.line { display: grid; grid-template-columns: 6.5rem minmax(0, 1fr); gap: 0.4rem; min-width: 46rem; }
.days { display: grid; grid-template-columns: repeat(7, minmax(0, 1fr)); }
.waiting { padding: 1.2rem; text-align: center; }

.forecast > * {
  display: flex;
  align-items: center;
  justify-content: center;
  gap: 0.35rem;
  height: 1.5rem;
  min-height: 0;
  margin-inline: 1px;
  padding: 0;
  color: var(--sun);
  font: inherit;
}

.forecast .cloudy { color: #a4b2c6; }
.forecast button:focus-visible { outline-offset: -2px; }
.forecast [aria-pressed="true"] { background: var(--sun); color: #1c1710; font-weight: 600; }

/* With one day open, nothing has to line up with the names, so they fit any window. */
.one-day .line { min-width: 0; }

@media (width < 36rem) {
  .one-day .line { grid-template-columns: minmax(0, 1fr); }
  .one-day .forecast > * { flex-direction: column; gap: 0; height: 2.75rem; }
}

.teeth > span { padding-inline: 0.4rem; font-weight: 500; }
.teeth b { text-align: center; }

.name { flex-direction: column; align-items: start; gap: 0; height: 3.5rem; padding: 0 0.4rem; }
.name small { font-weight: 400; }

/* A day is a seventh of the width, and its last sixth is night. */
.plot {
  position: relative;
  overflow: hidden;
  border-radius: 4px;
  background: linear-gradient(to right, #1c242e 83.33%, #10141d 0) 0 0 / calc(100% / 7) 100%;
  cursor: pointer;
}

.plot svg { display: block; width: 100%; height: 3.5rem; }
.curtain { position: absolute; inset: 0; background: #141517; }
.playhead { position: absolute; inset-block: 0; width: 2px; margin-left: -1px; background: #fff4de; }

.cloud { --ink: #465264; }
.shadow { --ink: #9272e0; }
.sun { --ink: #9a7428; }
.melting { --ink: #ff8c8055; }
.rod { --ink: #7fd6e8; }
.heat { --ink: #fff4de; }
polygon, rect { fill: var(--ink); }
polyline { fill: none; stroke: var(--ink); stroke-width: 1.5; vector-effect: non-scaling-stroke; }

.reports { min-height: 1lh; font-size: 0.75rem; }
.reports p { display: flex; flex-wrap: wrap; align-content: start; justify-content: center; column-gap: 0.4rem; }
.reports p + p { border-left: 1px solid #ffffff26; }
.trouble-late { color: #f6c562; }
.trouble-never_cooled { color: #ff9a62; }
.trouble-shaded { color: #bda4ff; }
.trouble-stalled { color: #ff8585; }
.trouble-too_cool { color: #8fc0ff; }

.legend { display: flex; flex-wrap: wrap; gap: 0.1rem 1rem; padding: 0; font-size: 0.75rem; list-style: none; }
.legend li { display: flex; align-items: center; gap: 0.35rem; margin: 0; }
.legend li::before { content: ""; width: 0.8rem; height: 0.6rem; border-radius: 2px; background: var(--ink); }
.legend .heat::before { height: 2px; }
.meaning { font-size: 0.8rem; }
