.years {
  display: grid;
  grid-template-columns: 7.5rem 1fr;
  gap: 1rem;
  align-items: center;
  padding: 0.4rem 1.6rem 0.4rem 1.2rem;
  border-top: 1px solid var(--line);
}

p { display: grid; margin: 0; line-height: 1.25; white-space: nowrap }
small { color: var(--dim); font-size: 0.75rem }
b { font: 1.1rem var(--font-heading); font-variant-numeric: tabular-nums }

.track { position: relative; height: 2.6rem; margin: 0 }
.track::before { content: ""; position: absolute; inset: 0.9rem 0 auto; border-top: 1px solid #f6eedc55 }
.track span { position: absolute }
.waking { top: 0.55rem; height: 0.75rem; border: 1.5px solid; border-radius: 1rem; background: var(--night) }
.waking.served { background: currentColor }
.mark { top: 1.6rem; translate: -50%; color: var(--dim); font-size: 0.68rem }

/* The slider is wider than the track by its thumb, so that the thumb's middle is on the date. */
input {
  position: absolute;
  inset: 0 -7px auto;
  width: calc(100% + 14px);
  height: 1.9rem;
  margin: 0;
  appearance: none;
  background: none;
  opacity: 1;
  cursor: ew-resize;
}

input:disabled { cursor: default }
input::-webkit-slider-runnable-track { height: 100%; background: none }
input::-moz-range-track { background: none }

input::-webkit-slider-thumb {
  appearance: none;
  box-sizing: border-box;
  width: 14px;
  height: 1.5rem;
  margin-top: 0.2rem;
  border: 3px solid var(--night);
  border-radius: 7px;
  background: var(--cream);
  box-shadow: none;
}

input::-moz-range-thumb {
  box-sizing: border-box;
  width: 14px;
  height: 1.5rem;
  border: 3px solid var(--night);
  border-radius: 7px;
  background: var(--cream);
}

@media (max-width: 52rem) {
  .years { grid-template-columns: 6.6rem 1fr; gap: 0.7rem; padding: 0.15rem 1rem }
}
