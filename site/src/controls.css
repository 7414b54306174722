.controls {
  grid-area: controls;
  display: flex;
  flex-direction: column;
  gap: 0.35rem;
  margin-top: 0.4rem;
  padding: 0.3rem 1.4rem 0;
  border-top: 1px solid var(--line);
}

.actions {
  position: sticky;
  bottom: 0;
  display: flex;
  margin-top: auto;
  padding: 0.5rem 0 0.9rem;
  background: var(--panel);
}

.actions button { flex: 1; height: 2.6rem; font-size: 1rem; font-weight: 600 }

/* These have a row of their own, so that a double click on Launch can't land on one. */
.ways-out { display: grid; grid-template-columns: 1fr 1fr; gap: 0.4rem; margin-top: auto; padding-top: 0.4rem }
.ways-out + .actions { margin-top: 0 }

/* Undo and Redo share the instruments' row, so that a pause moves nothing, and a phone's dials fit. */
.flight-head { display: flex; align-items: center }

.instruments { display: grid; grid-template-columns: 6.2rem auto; flex: 1; margin: 0.4rem 0 0; white-space: nowrap }
dt { color: var(--dim); font-size: 0.82rem }
dd { margin: 0; font: 1.3rem var(--font-heading); font-variant-numeric: tabular-nums }

.planner-head { display: flex; align-items: center; box-shadow: inset 0 -1px var(--line) }
.planner-head :global([role=tablist]) { flex: 1; min-width: 0; margin: 0 }
:is(.planner-head, .flight-head) > :global(button) { gap: 0.2rem; padding-inline: 0.35rem }

.controls :global([role=tabpanel]) { margin: 0; padding: 0.3rem 0 0 }

.note { margin: 0 0 0.3rem; color: var(--gold); font-size: 0.8rem; line-height: 1.35 }

/* On a phone the list of passengers is out of sight, so its count is repeated beside Launch. */
.count { display: none; flex: 1; align-self: center; margin: 0; font: 1.2rem var(--font-heading) }

@media (max-width: 52rem) {
  .controls { margin-top: 0; padding: 0 1rem }
  .actions { padding-block: 0.4rem 0.5rem }
  .count { display: block }
  .instruments { margin-top: 0.1rem }
  dd { font-size: 1.15rem }
}
