h1, dd, li, q { overflow-wrap: anywhere }
.facts { display: grid; grid-template-columns: auto minmax(0, 1fr); align-items: baseline; gap: 0.5rem 1rem; margin: 0 }
.facts dt { color: var(--muted-foreground); font-weight: normal }
.facts dd { margin: 0; white-space: pre-line }

.history { display: grid; margin: 0; padding: 0; list-style: none }
.history li { position: relative; display: grid; gap: 0.1rem; margin: 0 0 0 0.3rem; padding: 0 0 1rem 1.1rem; border-inline-start: 2px solid var(--border) }
.history p { margin: 0 }
.history li:last-child { border-color: transparent }
.history li::before { content: ""; position: absolute; inset: 0.3rem auto auto -0.4rem; width: 0.7rem; height: 0.7rem; border-radius: 50%; background: var(--primary) }
q { font-style: italic }
