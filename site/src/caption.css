.caption {
  position: absolute;
  inset: auto 1.2rem 4.3rem;
  pointer-events: none;
  text-shadow: 0 0 4px var(--night), 0 0 10px var(--night);
}

p { margin: 0 }
.advice { max-width: 17rem; font: italic 1.05rem / 1.35 var(--font-heading) }
.news { font: 1.05rem / 1.5 var(--font-heading); opacity: 0.55 }
.news:last-child { opacity: 1; animation: arrive 0.3s }
time { display: inline-block; width: 4.4rem; color: var(--dim); font: 0.78rem var(--font-sans) }

@keyframes arrive {
  from { opacity: 0 }
}

@media (max-width: 52rem) {
  .caption { position: static; display: grid; align-items: center; height: 3.6rem; padding: 0 1rem }
  .advice, .news { max-width: none; font-size: 0.95rem }
  .news:not(:last-child) { display: none }
}
