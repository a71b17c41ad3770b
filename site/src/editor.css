header, footer { display: flex; flex-wrap: wrap; align-items: center; justify-content: space-between; gap: 6px 16px; }
header { padding: 4px 14px 0; }
footer { padding: 4px 14px 10px; }
.editor :global([role=tabpanel]) { margin: 0; padding: 0; }

.tab-name { display: inline-flex; align-items: center; gap: 6px; font-weight: 700; }
.tab-name::before { content: ""; width: 11px; height: 11px; border-radius: 3px; background: var(--part); }

.legend p { margin: 0; color: var(--muted-foreground); font-size: 0.8rem; }

/* A finger that starts on an empty cell scrolls the grid. */
@media (pointer: coarse) {
  .roll { display: none; }
}

i {
  display: inline-block;
  width: 18px;
  height: 10px;
  margin-inline: 8px 5px;
  border: 1px solid var(--part-text);
  border-radius: 3px;
  background: var(--given-away);
}

.heard { margin-inline-start: 0; background: var(--part-text); }
.lost { border-style: dashed; background: var(--lost); }
.ring { width: 10px; border: 0; background: var(--ring-buoy); scale: 1.3; }

.tools { display: flex; flex-wrap: wrap; align-items: center; gap: 6px; }

.key-and-tempo { display: flex; align-items: center; gap: 8px; margin-top: 6px; }
.key-and-tempo select { width: auto; height: 30px; min-height: 0; padding-block: 0; }
.range { width: 6.5rem; min-width: 0; }
#tempo { min-width: 3.7rem; font-size: 0.85rem; font-variant-numeric: tabular-nums; white-space: nowrap; }

@media (width < 640px) {
  .key-and-tempo { width: 100%; }
  .range { flex: 1; width: 0; }
  .tools { gap: 4px 0; }
}
