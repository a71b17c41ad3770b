.bar-tools { container-type: inline-size; display: flex; flex-wrap: wrap; align-items: center; justify-content: space-between; gap: 5px 12px; padding: 8px 14px 4px; }

.choice { display: flex; align-items: center; gap: 6px; font-size: 0.85rem; white-space: nowrap; }
.choice select { width: 3.9rem; height: 30px; min-height: 0; padding-block: 0; }
#bar-count { min-width: 2.2rem; }

.commands { display: flex; flex-wrap: wrap; gap: 4px; }

/* There's room for the most that can be said, or the ruler would jump as bars are chosen on it. */
.remarks { flex-basis: 100%; min-height: 1lh; margin: 0; color: var(--muted-foreground); font-size: 0.78rem; line-height: 1rem; }

@container (width < 860px) { .remarks { min-height: 2lh; } }
@container (width < 460px) { .remarks { min-height: 3lh; } }
@container (width < 310px) { .remarks { min-height: 4lh; } }
