hr { margin: 10px 0; }

.slider {
  display: grid;
  grid-template-columns: 3.9rem minmax(0, 1fr) 1.5rem;
  align-items: center;
  gap: 0 8px;
  margin-top: 4px;
}

.slider strong { color: var(--part-text, inherit); }
.slider input { width: 100%; height: 22px; min-height: 0; margin: 0; }
.slider[class*="part-"] { --primary: var(--part-text); --primary-text: var(--part-text); }
.slider small { grid-column: 2 / -1; }
.setting { font-weight: 700; font-variant-numeric: tabular-nums; text-align: end; }

small { color: var(--muted-foreground); font-size: 0.78rem; font-weight: 400; line-height: 1.3; }

.trick { display: flex; align-items: center; justify-content: space-between; gap: 8px; margin-top: 8px; }
.trick span { font-weight: 700; line-height: 1.3; }
.trick small { display: block; }
