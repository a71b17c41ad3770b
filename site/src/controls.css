header { display: flex; align-items: baseline; justify-content: space-between; }
hr { margin: 10px 0; }

.slider {
  --track: linear-gradient(90deg, var(--part, var(--roller)) calc(9px + (100% - 18px) * var(--filled)), var(--border) 0);

  display: grid;
  grid-template-columns: 3.9rem minmax(0, 1fr) 1.5rem;
  align-items: center;
  gap: 0 8px;
  margin-top: 4px;
}

.slider strong { color: var(--part-text, inherit); }

/* Long counts grow to the left, since a second line would move the sliders while one is dragged. */
.slider small { grid-column: 2 / -1; justify-self: end; min-width: 100%; white-space: nowrap; }
.setting { font-weight: 700; font-variant-numeric: tabular-nums; text-align: end; }

.range { width: 100%; height: 22px; min-height: 0; margin: 0; padding: 0; appearance: none; background: none; }

.range::-webkit-slider-runnable-track { height: 8px; border-radius: 4px; background: var(--track); }
.range::-moz-range-track { height: 8px; border-radius: 4px; background: var(--track); }

.range::-webkit-slider-thumb {
  width: 18px;
  height: 18px;
  margin-top: -5px;
  border: 2px solid var(--outline);
  border-radius: 50%;
  appearance: none;
  background: var(--part, var(--roller));
  box-shadow: none;
}

.range::-moz-range-thumb { border: 2px solid var(--outline); background: var(--part, var(--roller)); }

small { color: var(--muted-foreground); font-size: 0.78rem; font-weight: 400; line-height: 1.3; }

.trick { display: flex; align-items: center; justify-content: space-between; gap: 8px; margin-top: 8px; }
.trick span { font-weight: 700; line-height: 1.3; }
.trick small { display: block; }
