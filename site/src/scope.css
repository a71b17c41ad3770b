.scope { display: block; width: 100%; height: 104px; background: var(--screen); }
.scope path { fill: none; }

.bar-line, .leaps, .needle { vector-effect: non-scaling-stroke; }
.bar-line { stroke: #ffffff26; }
.leaps { stroke: #ffffff2b; }
.needle { stroke: #fff; stroke-width: 1.5; }
.dashes { stroke: var(--part); stroke-width: 5; }
.ahead { fill: var(--screen); opacity: 0.3; }

.unheard :is(.dashes, .leaps) { opacity: 0.3; }

.caption { position: absolute; bottom: 34px; left: 0; width: 7.3%; margin: 0; padding: 0 6px; color: #a9b1c6; font-size: 0.72rem; line-height: 1.25; text-align: end; }

@media (width < 900px) {
  .caption { display: none; }
}

.scrubber {
  position: absolute;
  bottom: 0;
  height: 100%;
  margin: 0;
  padding: 0;
  appearance: none;
  opacity: 0;
  cursor: ew-resize;
  touch-action: pan-y;
}

.scrubber::-webkit-slider-thumb { appearance: none; width: 1px; height: 600px; border: 0; }
.scrubber::-moz-range-thumb { width: 1px; height: 100%; border: 0; }

/* Here the sandwich slides under the finger, so only the close-up can be dragged. */
@media (width < 640px) {
  .scrubber { height: 104px; }
  .scrubber::-webkit-slider-thumb { height: 104px; }
}
