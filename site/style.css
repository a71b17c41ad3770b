@import "stet/look";

@palette { color: #c9480f; gray: warm }

:root {
  --font-size: 15px;
  --paper: light-dark(#f8f2e7, #161412);
  --outline: #221d2b;
  --roller: #f4702a;
  --screen: #161a26;
  --lost: repeating-linear-gradient(135deg, var(--card) 0 3px, var(--muted-foreground) 3px 4px);
  --ring-buoy: radial-gradient(circle closest-side, var(--outline) 30%, white 40% 70%, var(--outline) 80% 92%, transparent);
}

/* Each part has the color of its filling: lettuce, cheese, tomato or red onion. */
.part-melody { --part: #6fcf6a; --part-text: light-dark(#1f6b2a, #8fe08a); }
.part-chords { --part: #ffd23f; --part-text: light-dark(#7a5a00, #ffd95e); }
.part-bass { --part: #ff6b5e; --part-text: light-dark(#b3261e, #ff948a); }
.part-drums { --part: #b592f0; --part-text: light-dark(#6a3fb5, #c9aef7); }
[class*="part-"] { --given-away: light-dark(var(--part), color-mix(in oklab, var(--part) 25%, var(--card))); }

html, body { background: var(--paper); }

.app {
  display: grid;
  grid-template-columns: minmax(0, 1fr);
  gap: 14px;
  max-width: 1640px;
  margin: 0 auto;
  padding: 14px 20px 28px;
}

.masthead { display: flex; flex-wrap: wrap; align-items: center; justify-content: space-between; gap: 10px 24px; }
.masthead h1 { font-size: 1.7rem; font-weight: 900; line-height: 1.1; letter-spacing: -0.02em; }
.masthead p { margin: 2px 0 0; color: var(--muted-foreground); }

.flat {
  display: inline-block;
  color: var(--primary-text);
  transform: scale(1.7, 0.5);
  transform-origin: 0 82%;
}

.panel {
  overflow: clip;
  border: 1px solid var(--border);
  border-radius: 14px;
  background: var(--card);
}

.padded { padding: 12px 16px 14px; }
.panel h2 { margin: 0; font-size: 1.05rem; font-weight: 800; }

.sidebar { display: grid; grid-template-columns: repeat(auto-fit, minmax(min(18rem, 100%), 1fr)); gap: 14px; }

@media (width >= 1100px) {
  .app { grid-template-columns: minmax(0, 1fr) 300px; }
  .masthead { grid-column: 1 / -1; }

  /* The sidebar takes its height from the main column, and the lost list scrolls in what's left. */
  .sidebar { grid-area: 2 / 2 / 4; grid-template-rows: auto minmax(0, 1fr); contain: size; min-height: 740px; }
}

.dashboard { display: flex; flex-wrap: wrap; align-items: center; gap: 8px 18px; padding: 10px 14px; }

.pictures { position: relative; overflow: clip; background: var(--screen); }
.pictures:has(:focus-visible) .needle { stroke: var(--roller); stroke-width: 4; }

@media (width < 640px) {
  .app { padding: 12px 10px 24px; }
  .masthead h1 { font-size: 1.45rem; }
}
