.inspector { flex: 1 1 20rem; min-width: 0; min-height: 3.1rem; font-size: 0.85rem; }
p { margin: 0 0 2px; color: var(--muted-foreground); }
p strong { margin-inline-end: 6px; color: var(--foreground); }

ol { display: flex; gap: 4px; margin: 0; padding: 0; overflow-x: auto; list-style: none; scrollbar-width: thin; }

li {
  margin: 0;
  padding: 1px 8px;
  border-radius: 6px;
  background: color-mix(in oklab, var(--part) 16%, transparent);
  color: var(--part-text);
  font-size: 0.8rem;
  white-space: nowrap;
}

.winner { background: var(--part); color: var(--outline); }
