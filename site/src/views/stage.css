.stage {
  position: relative;
  container-type: inline-size;
  overflow: hidden;
  border-radius: 12px 12px 0 0;
}

canvas { display: block; width: 100%; aspect-ratio: 960 / 550; touch-action: manipulation; }
canvas:focus-visible { outline-offset: -2px; }
.on-peg { cursor: pointer; }

/* The readouts sit on the rock at each side of the mouth, and scale with the picture. */
.readout {
  position: absolute;
  top: 17.5%;
  display: grid;
  color: #e3cfb2;
  font-size: max(1.45cqw, 10px);
  font-variant-numeric: tabular-nums;
  line-height: 1.25;
  text-shadow: 0 1px 3px #000a;
  pointer-events: none;
}

.readout strong { color: #fff4de; font: 600 max(2.3cqw, 12px) var(--font-heading); }
.clock { left: 2%; }
.height { right: 2%; text-align: right; }
