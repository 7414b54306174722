.manifest { grid-area: manifest; padding: 0.6rem 1.4rem }
h2 { font: 1.3rem var(--font-heading) }
ol { display: grid; gap: 0.45rem; margin: 0.5rem 0 0; padding: 0; list-style: none }

li {
  display: grid;
  grid-template-columns: auto 1fr auto;
  column-gap: 0.7rem;
  align-items: center;
  margin: 0;
  line-height: 1.3;
}

.porthole {
  grid-row: span 2;
  display: grid;
  place-items: center;
  width: 2.1rem;
  height: 2.1rem;
  border: 2px solid;
  border-radius: 50%;
  transition: background-color 0.2s;
}

.served .porthole { background-color: currentColor }
.served .porthole :global(svg) { color: var(--night) }
.who { color: var(--cream); font-size: 0.92rem }
.outlook { color: var(--dim); font-size: 0.82rem; font-variant-numeric: tabular-nums }
.served .outlook { color: inherit; font-weight: 600 }
.ticket { grid-column: 2; font-size: 0.78rem; white-space: nowrap }
.gain { color: var(--dim); font-size: 0.78rem; font-variant-numeric: tabular-nums }
.outlook, .gain { text-align: end }
.berth-missed .porthole { opacity: 0.4 }
.berth-awake .porthole { box-shadow: 0 0 0.9rem currentColor }

@media (prefers-reduced-motion: no-preference) {
  .berth-awake .porthole { animation: ring 0.12s 6 alternate }
}

@keyframes ring {
  from { rotate: -14deg }
  to { rotate: 14deg }
}

@media (max-width: 52rem) {
  .manifest { padding-inline: 1rem }
}
