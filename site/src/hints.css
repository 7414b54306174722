.hints { display: flex; flex-wrap: wrap; gap: 0.4rem; margin-top: 0.4rem }
p { width: 100%; min-height: 2.7em; margin: 0; color: var(--dim); font-size: 0.8rem; line-height: 1.35 }
