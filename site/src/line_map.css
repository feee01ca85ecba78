.easy { --strain: var(--connected) }
.tight { --strain: light-dark(#e2711d, #f08a3c) }
.over { --strain: var(--over) }

.controls label { display: flex; flex: 1 1 18rem; align-items: center; gap: 0.75rem; max-width: 30rem; margin-inline-end: auto }
.controls strong { flex: none; width: 7.5rem; font-variant-numeric: tabular-nums }
.controls input { flex: 1; min-width: 0 }
.key { display: flex; align-items: center; gap: 0.35rem; font-size: 0.75rem; color: var(--muted-foreground) }
.key::before { content: ""; width: 1.1rem; height: 4px; border-radius: 2px; background: var(--strain) }

.map { border: 1px solid var(--border); border-radius: var(--radius); background: var(--card) }
.drawing { display: block; width: 100%; min-height: 11rem; max-height: 70vh; margin: 1rem auto 2.5rem }
.map a { color: inherit; text-decoration: none }
.wire { fill: none; stroke: var(--strain); stroke-width: 4 }
.wire.over { stroke-dasharray: 8 4 }
.stop { color: var(--strain); text-anchor: middle }
.stop circle { fill: var(--card); stroke: var(--strain); stroke-width: 3 }
.name { fill: var(--foreground); font-size: 13px; font-weight: 600 }
.usage { fill: var(--muted-foreground); font-size: 12px }
a:hover .name { text-decoration: underline }
