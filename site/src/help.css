.help { width: min(36rem, 94vw); max-width: none }
h2 { font: 1.6rem var(--font-heading) }
.legend { display: grid; grid-template-columns: auto 1fr; gap: 0.45rem 0.7rem; align-items: baseline; font-size: 0.9rem; line-height: 1.4 }
.legend dt { margin: 0; color: var(--gold); font-weight: 600; text-align: end }
.legend dd { margin: 0 }
.primary { width: 100% }
