.inspector { flex: 1 1 20rem; align-content: center; min-width: 0; min-height: 4.2rem; font-size: 0.85rem; }
p { margin: 0 0 2px; color: var(--muted-foreground); }
p strong { margin-inline-end: 6px; color: var(--foreground); }

ol { display: flex; gap: 4px; margin: 0; padding: 0; overflow-x: auto; list-style: none; scrollbar-width: thin; }

li {
  margin: 0;
  padding: 2px 7px;
  border-radius: 6px;
  background: color-mix(in oklab, var(--part) 16%, transparent);
  color: var(--part-text);
  font-size: 0.74rem;
  line-height: 1.25;
  white-space: nowrap;
}

li strong { display: block; font-size: 0.82rem; }
.winner { background: var(--part); color: var(--outline); }
