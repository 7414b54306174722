.controls {
  grid-area: controls;
  display: flex;
  flex-direction: column;
  gap: 0.35rem;
  margin-top: 0.4rem;
  padding: 0.3rem 1.4rem 1rem;
  border-top: 1px solid var(--line);
}

.actions { display: flex; gap: 0.4rem; margin-top: auto; padding-top: 0.4rem }
.actions button { height: 2.6rem; white-space: nowrap }
.actions .primary { flex: 1; font-size: 1rem; font-weight: 600 }

.instruments { display: grid; grid-template-columns: 1fr 1fr; margin: 0.4rem 0 0 }
dt { color: var(--dim); font-size: 0.82rem }
dd { margin: 0; font: 1.45rem var(--font-heading); font-variant-numeric: tabular-nums }

.controls :global([role=tabpanel]) { margin: 0; padding: 0.3rem 0 0 }
