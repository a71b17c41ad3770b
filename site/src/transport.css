.transport { display: flex; gap: 8px; }

/* A button keeps its width when its label changes to Stop. */
button { width: 12.4rem; height: 2.6rem; font-weight: 700; white-space: nowrap; }
.primary { width: 9.6rem; font-size: 1.05rem; }

@media (width < 640px) {
  .transport { display: grid; grid-template-columns: 4fr 5fr; width: 100%; }
  .transport button { width: auto; padding-inline: 6px; font-size: 0.9rem; }
}
