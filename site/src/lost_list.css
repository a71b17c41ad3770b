/* The panel's height doesn't follow its lists, or the grid below would jump while it's drawn on. */
.lists { display: flex; flex-direction: column; min-height: 20rem; contain: size; }
section { display: flex; flex-direction: column; min-height: 0; }
.lost { flex: 1; }
.rescues { flex: none; max-height: 48%; margin-top: 12px; padding-top: 8px; border-top: 1px solid var(--border); }
header { display: flex; align-items: baseline; justify-content: space-between; }
header span, p, small { color: var(--muted-foreground); }
p { margin: 8px 0; }

ul { margin: 6px -8px -6px; padding: 0; overflow-y: auto; list-style: none; }
li { display: flex; align-items: center; gap: 4px; margin: 0 8px 0 0; }

/* A long song has hundreds of rows, and a slider needn't wait for those that are out of sight. */
li { content-visibility: auto; contain-intrinsic-block-size: auto 43px; overflow-clip-margin: 4px; }

.plain {
  display: block;
  flex: 1;
  padding: 4px 0 4px 20px;
  border-radius: 8px;
  background: linear-gradient(var(--part), var(--part)) 8px 50% / 6px 70% no-repeat;
  line-height: 1.25;
  text-align: start;
  outline-offset: -2px;
}

li .small { padding-inline: 7px; }
.plain:hover { background-color: var(--muted); }
strong { color: var(--part-text); }
small { display: block; font-size: 0.78rem; text-wrap: balance; }
