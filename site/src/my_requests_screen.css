.requests { display: grid; gap: 0.75rem; margin: 0; padding: 0; list-style: none }
.requests li { margin: 0 }
.card { display: flex; align-items: center; gap: 1rem; color: inherit; text-decoration: none }
.card:hover { border-color: var(--primary) }
.symbol { display: grid; flex: none; place-items: center; width: 2.75rem; height: 2.75rem; border-radius: 50%; font-size: 1.25rem; color: var(--primary-text); background: color-mix(in oklab, var(--primary) 12%, transparent) }
.words { display: grid; flex: 1; min-width: 0; overflow-wrap: anywhere }
