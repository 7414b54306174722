.hints { display: flex; flex-wrap: wrap; gap: 0.4rem; margin-top: 0.4rem }
p { width: 100%; min-height: 2.7em; margin: 0; color: var(--dim); font-size: 0.8rem; line-height: 1.35 }

.put-back { display: flex; align-items: center; gap: 0.4rem; outline: none; scroll-margin-bottom: 4.4rem }
.put-back small { color: var(--gold); font-size: 0.8rem; line-height: 1.2 }
.put-back button { flex: none; margin-left: auto }
