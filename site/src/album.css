.kept { width: min(80rem, 96vw); max-width: none }
header { display: flex; align-items: start; gap: 0.5rem; margin-bottom: 1rem }
hgroup { flex: 1 }
h2 { margin: 0; font: 1.6rem / 1.2 var(--font-heading) }

.marks { display: inline-flex; flex-wrap: wrap; gap: 0.25rem }
.marks span { padding: 0 0.4rem; border-radius: 1rem; background: #ffd47926; color: var(--gold); font-size: 0.7rem; line-height: 1.6 }

@media (max-width: 52rem) {
  h2 { font-size: 1.15rem }
}
