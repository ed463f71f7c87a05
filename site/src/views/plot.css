/* A day is a seventh of the width, and its last sixth is night. */
.plot {
  position: relative;
  overflow: hidden;
  border-radius: 4px;
  background: linear-gradient(to right, #1c242e 83.33%, #10141d 0) 0 0 / calc(100% / 7) 100%;
  cursor: pointer;
}

.plot svg { display: block; width: 100%; height: 3.5rem; }
.one-day { background-size: 100% 100%; }
.one-day svg { height: 12rem; }
.curtain { position: absolute; inset: 0; background: #141517; }
.playhead { position: absolute; inset-block: 0; width: 2px; margin-left: -1px; background: #fff4de; }

.cloud { --ink: #465264; }
.shadow { --ink: #9272e0; }
.sun { --ink: #9a7428; }
.melting { --ink: #ff8c8055; }
.rod { --ink: #7fd6e8; }
.heat { --ink: #fff4de; }
polygon, rect { fill: var(--ink); }
polyline { fill: none; stroke: var(--ink); stroke-width: 1.5; vector-effect: non-scaling-stroke; }

.mark-late { color: #f6c562; }
.mark-never_cooled { color: #ff9a62; }
.mark-shaded { color: #bda4ff; }
.mark-stalled { color: #ff8585; }
.mark-too_cool { color: #8fc0ff; }

.legend { display: flex; flex-wrap: wrap; gap: 0.1rem 1rem; padding: 0; font-size: 0.75rem; list-style: none; }
.legend li { display: flex; align-items: center; gap: 0.35rem; margin: 0; }
.legend li::before { content: ""; width: 0.8rem; height: 0.6rem; border-radius: 2px; background: var(--ink); }
.legend .heat::before { height: 2px; }
.mark-advice { font-size: 0.8rem; }
