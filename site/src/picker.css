.current { gap: 0.5rem; color: var(--cream); font: 1.15rem var(--font-heading) }
.current small { color: var(--dim); font: 0.8rem var(--font-sans) }

.voyages { width: min(46rem, 94vw); max-width: none }
header { display: flex; align-items: center; justify-content: space-between }
h2 { margin: 0; font: 1.6rem var(--font-heading) }
h3 { margin: 0.9rem 0 0.4rem; font: 1.1rem var(--font-heading) }
h3 small { margin-left: 0.4rem; color: var(--dim); font: 0.8rem var(--font-sans) }

.sailings { display: grid; grid-template-columns: repeat(auto-fill, minmax(9rem, 1fr)); gap: 0.5rem; margin: 0 }
.sailing { display: grid; grid-template: 1fr / minmax(0, 1fr); gap: 0.15rem }
.choice { display: grid; justify-content: start; align-content: start; gap: 0; height: auto; padding: 0.6rem 0.7rem; text-align: start }
.choice small { color: var(--dim) }
.choice[aria-current] { box-shadow: inset 0 0 0 1px var(--gold) }
.perfect small { color: var(--gold); font-weight: 600 }
.perfect small::after { content: " ★" / "" }
