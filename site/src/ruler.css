.ruler { display: grid; grid-area: 1 / 2; grid-auto-columns: minmax(0, 1fr); grid-auto-flow: column; }

.ruler button {
  min-height: 0;
  margin: 0 2px 2px 0;
  padding: 0 8px;
  border-radius: 6px;
  background: var(--muted);
  font-size: inherit;
  text-align: start;
  outline-offset: -2px;
}

.ruler span { position: sticky; left: calc(var(--left) + 8px); }
.ruler [aria-pressed="true"] { background: var(--primary); color: var(--primary-foreground); font-weight: 800; outline-color: var(--foreground); }
