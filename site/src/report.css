.report {
  display: grid;
  grid-template: auto 1fr / minmax(0, 1fr);
  gap: 1.2rem;
  max-width: 90rem;
  min-height: 100dvh;
  margin: auto;
  padding: 1.2rem 1.8rem 1.5rem;
  background: none;
  color: var(--cream);
}

header { display: flex; flex-wrap: wrap; gap: 0.8rem; align-items: center; justify-content: space-between }
h1 { font: 2rem / 1.15 var(--font-heading); outline: none }
header p { margin: 0.1rem 0 0; color: var(--gold) }
hgroup p { display: inline-block }
header .new-best { margin-left: 0.7rem; padding: 0 0.6rem; border-radius: 1rem; background: var(--gold); color: var(--night); font-weight: 600 }
header button { height: 2.6rem; padding-inline: 1.2rem }

.keepsakes { display: grid; grid-template-columns: 1fr 20rem; gap: 1.2rem 2rem }

ul, ol { margin: 0; padding: 0; list-style: none }
li { margin: 0 }

.postcards {
  display: grid;
  grid-template-columns: repeat(auto-fill, minmax(16rem, 1fr));
  gap: 1.3rem;
  align-content: start;
}

.postcards li { rotate: -1deg }
.postcards li:nth-child(2n) { rotate: 1.2deg }

figure { margin: 0; border: 1px solid var(--line) }
figure canvas { display: block; width: 100%; aspect-ratio: 1 }
figcaption { margin: 0; padding: 0.3rem; color: var(--dim); font-size: 0.75rem; text-align: center }

.no-mail {
  display: grid;
  place-items: center;
  height: 100%;
  min-height: 9rem;
  margin: 0;
  padding: 1.5rem;
  border: 1px dashed var(--dim);
  color: var(--dim);
  font: italic 1rem var(--font-heading);
  text-align: center;
}

h2 { margin-bottom: 0.6rem; font: 1.3rem var(--font-heading) }

/* Each entry has a date, then a dot on a line that runs down the list, and then its words. */
.timeline li { display: grid; grid-template-columns: 4.4rem 1fr; font-size: 0.82rem; line-height: 1.3 }
time { color: var(--dim); font-size: 0.75rem; font-variant-numeric: tabular-nums }
.timeline span { position: relative; padding: 0 0 0.6rem 0.9rem; border-left: 1px solid var(--line) }
.landing span { font-weight: 700 }

.timeline span::before {
  content: "";
  position: absolute;
  top: 0.22rem;
  left: -0.32rem;
  width: 0.58rem;
  height: 0.58rem;
  border: 1.5px solid;
  border-radius: 50%;
  background: var(--night);
}

.landing span::before { background: currentColor; box-shadow: 0 0 0.5rem }

@media (prefers-reduced-motion: no-preference) {
  .postcards li { animation: drop 0.5s ease-out backwards }
  .postcards li:nth-child(2) { animation-delay: 0.15s }
  .postcards li:nth-child(3) { animation-delay: 0.3s }
  .postcards li:nth-child(4) { animation-delay: 0.45s }
  .postcards li:nth-child(n + 5) { animation-delay: 0.6s }
}

@keyframes drop {
  from { opacity: 0; translate: 0 -2rem; rotate: 6deg }
}

@media (max-width: 52rem) {
  .report { padding: 1rem }
  .keepsakes { grid-template-columns: minmax(0, 1fr); align-content: start }
  h1 { font-size: 1.6rem }
}
