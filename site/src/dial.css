.dial { display: grid; grid-template-columns: auto 1fr 1fr auto; align-items: center; column-gap: 0.3rem }
.dial-label { grid-column: 1 / 3; color: var(--dim); font-size: 0.82rem; white-space: nowrap }

.reading {
  grid-column: 3 / 5;
  font-size: 0.9rem;
  font-variant-numeric: tabular-nums;
  text-align: end;
  white-space: nowrap;
}

input { grid-column: 2 / 4; width: 100%; margin: 0; accent-color: var(--gold) }
button { touch-action: manipulation }
