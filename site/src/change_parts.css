.both-terms { display: grid; grid-template-columns: auto minmax(0, 1fr); align-items: baseline; gap: 0.35rem 1rem; margin: 0 }
dt { color: var(--muted-foreground); font-weight: normal }
dd { margin: 0; font-weight: 600; overflow-wrap: anywhere }
