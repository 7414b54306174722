.correction { display: grid; gap: 0.1rem; outline: none }
p { margin: 0.3rem 0 0.6rem; color: var(--dim); font-size: 0.85rem; line-height: 1.45 }
.link { justify-self: end; font-size: 0.82rem }
