.caption { position: relative; height: 2.6rem; text-shadow: 0 0 4px var(--night), 0 0 10px var(--night) }

/* The news rises over the chart, which takes the pointer through it. */
.caption > * { position: absolute; inset: auto 1.2rem 0.5rem; margin: 0; pointer-events: none }

p { margin: 0 }
.advice { font: italic 1.05rem / 1.35 var(--font-heading) }
.news { font: 1.05rem / 1.5 var(--font-heading); opacity: 0.55 }
.news:last-child { opacity: 1; animation: arrive 0.3s }
time { display: inline-block; width: 4.4rem; color: var(--dim); font: 0.78rem var(--font-sans) }

@keyframes arrive {
  from { opacity: 0 }
}

@media (max-width: 52rem) {
  .caption { height: 3.5rem }
  .caption > * { inset-inline: 1rem }
  .advice, .news { font-size: 0.95rem }
  .news:not(:last-child) { display: none }
}
