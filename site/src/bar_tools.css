.bar-tools { display: flex; flex-wrap: wrap; align-items: center; justify-content: space-between; gap: 2px 12px; padding: 8px 14px 4px; }

.choice { display: flex; align-items: center; gap: 6px; font-size: 0.85rem; white-space: nowrap; }
.choice select { width: 3.9rem; height: 30px; min-height: 0; padding-block: 0; }
#bar-count { min-width: 2.2rem; }
