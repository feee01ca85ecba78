.picker { display: grid; gap: 0.5rem; container-type: inline-size }
.shortcuts { --gap: 0.35rem }
.shortcuts:empty { display: none }
.tiles { display: grid; grid-template-columns: repeat(6, minmax(0, 1fr)); gap: 4px }
@container (width > 46rem) {
  .tiles { grid-template-columns: repeat(12, minmax(0, 1fr)) }
}

.tile { position: relative; display: grid; place-content: center; justify-items: center; gap: 0; min-height: 2.75rem; border: 1px solid var(--input); border-radius: var(--radius); background: var(--card); cursor: pointer }
.tile strong { font-size: clamp(0.65rem, 3.3cqw, 0.8rem); font-weight: 600; white-space: nowrap }
.tile small { font-size: 0.7rem; color: var(--muted-foreground) }
.tile input { position: absolute; inset: 0; width: 100%; height: 100%; margin: 0; opacity: 0; cursor: inherit }
.tile:has(:focus-visible) { outline: 2px solid var(--ring); outline-offset: 1px }
.tile:has(:disabled) { border-color: var(--border); background: var(--muted); color: var(--muted-foreground); cursor: default }
.tile:has(:checked) { border-color: var(--primary); background: var(--primary); color: var(--primary-foreground) }
.tile:has(:checked) small { color: inherit }

.tile.full { border-style: dashed }
.tile.full small { color: var(--over); font-weight: 600 }
.tile.full:has(:checked) { border: 2px dashed var(--over); background: color-mix(in oklab, var(--over) 18%, var(--card)); color: var(--foreground) }
