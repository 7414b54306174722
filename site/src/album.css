.marks { display: inline-flex; flex-wrap: wrap; gap: 0.25rem }
.marks span { padding: 0 0.4rem; border-radius: 1rem; background: #ffd47926; color: var(--gold); font-size: 0.7rem; line-height: 1.6 }
