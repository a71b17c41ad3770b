.scroller { container-type: inline-size; overflow-x: auto; scroll-padding-inline: max(60px, 8%) 20px; scrollbar-width: thin; }

/* The side columns are as wide as the picture's margins, so up to four bars line up with the strip.
   More bars make the sheet wider, and not the cells narrower. */
.sheet {
  --left: calc(100cqw * 88 / 1200);
  --right: var(--left);
  --narrowest-bar: 0px;
  --bar: max(var(--narrowest-bar), (100cqw - var(--left) - var(--right)) / min(var(--bars), 4));

  display: grid;
  grid-template-columns: var(--left) minmax(0, 1fr) var(--right);
  grid-template-rows: 26px 255px 22px;
  width: calc(var(--left) + var(--bars) * var(--bar) + var(--right));
  color: var(--muted-foreground);
  font-size: 0.72rem;
  user-select: none;
}

/* The ruler scrolls under this corner, as the cells do under the rows' names. */
.sheet::before { content: ""; position: sticky; left: 0; z-index: 2; grid-area: 1 / 1; background: var(--card); }

.names { display: grid; grid-auto-rows: minmax(0, 1fr); align-items: center; padding: 0 8px; line-height: 1; }
.left { position: sticky; left: 0; z-index: 2; grid-area: 2 / 1; background: var(--card); text-align: end; }
.right { grid-area: 2 / 3; }
.tonic { color: var(--part-text); font-weight: 800; }

#cells {
  --step: calc(100% / var(--steps));
  --row-height: calc(100% / var(--rows));
  --line: color-mix(in oklab, var(--foreground) 7%, transparent);
  --bar-line: color-mix(in oklab, var(--foreground) 35%, transparent);

  position: relative;
  grid-area: 2 / 2;
  background:
    linear-gradient(90deg, var(--bar-line) 1px, transparent 0) 0 0 / calc(16 * var(--step)) 100%,
    linear-gradient(90deg, var(--line) 1px, transparent 0) 0 0 / var(--step) 100%,
    linear-gradient(var(--line) 1px, transparent 0) 0 0 / 100% var(--row-height),
    linear-gradient(90deg, color-mix(in oklab, var(--part) 11%, transparent) 50%, transparent 0) 0 0 / calc(8 * var(--step)) 100%;
  box-shadow: 1px 1px 0 var(--line);
  cursor: cell;
  touch-action: manipulation;
}

.note, #cursor {
  position: absolute;
  bottom: calc(var(--row) * var(--row-height));
  left: calc(var(--start) * var(--step));
  width: calc(var(--length, 1) * var(--step));
  height: var(--row-height);
  border-radius: 4px;
}

.note {
  overflow: hidden;
  content-visibility: auto;
  border: 1px solid var(--part-text);
  background: var(--given-away);
  cursor: grab;
  touch-action: none;
}

.note::after { content: ""; position: absolute; inset: 0 0 0 auto; width: 5px; cursor: ew-resize; }
.part-drums .note { height: calc(var(--row-height) - 36px); margin-bottom: 18px; }
.part-drums .note::after { display: none; }

.heard { position: absolute; top: 0; bottom: 0; background: var(--part-text); }
.lost { border-style: dashed; background: var(--lost); }

/* The ring is in the middle, since a rescued note's slice is usually at its start. */
.rescued::before { content: ""; position: absolute; inset: 0; z-index: 1; width: min(14px, 100%); margin: auto; background: var(--ring-buoy); }

#cursor { z-index: 1; outline: 2px solid var(--foreground); opacity: 0; pointer-events: none; }
#cells:focus-visible #cursor { opacity: 1; }

#cursor-bar { position: absolute; top: 0; bottom: 0; left: calc(var(--index) * var(--bar)); width: var(--bar); pointer-events: none; scroll-margin-block: 32px; }

.playhead { position: absolute; top: 0; bottom: 0; width: 2px; margin-left: -1px; background: var(--roller); pointer-events: none; }

.shields-name { position: sticky; left: 0; z-index: 2; display: grid; grid-area: 3 / 1; place-content: center end; padding-inline-end: 8px; background: var(--card); }
.shields { position: relative; grid-area: 3 / 2; }

.shields button {
  position: absolute;
  left: calc(var(--start) * 100% / var(--steps));
  display: grid;
  place-items: center;
  width: calc(100% / var(--steps));
  height: 100%;
  min-height: 0;
  padding: 0;
  background: none;
  color: var(--muted-foreground);
  outline-offset: -1px;
}

.shields :global(svg) { width: min(18px, 115%); max-width: none; }
.shields [aria-pressed="true"] { color: var(--part-text); }
.shields [aria-pressed="true"] :global(svg) { fill: currentColor; }

/* A finger needs larger cells, so here the grid scrolls sideways. */
@media (width < 860px), (pointer: coarse) {
  .sheet { --left: 52px; --right: 12px; --narrowest-bar: 352px; grid-template-rows: 38px 360px 32px; }
  .right { display: none; }
}
