.chart { display: grid; gap: 0.35rem; margin: 0; padding-top: 0.6rem; font-size: 0.75rem; color: var(--muted-foreground) }
.plot, .chart .hours, figcaption { margin-inline-start: var(--axis-width) }
.plot { position: relative; display: flex; gap: var(--hour-gap); height: clamp(10rem, 20vw, 14rem) }

.tick, .limit { position: absolute; inset-inline: 0; pointer-events: none }
.tick { border-top: 1px solid var(--border) }
.tick span { position: absolute; inset-inline-end: calc(100% + 0.4rem); translate: 0 -50%; font-variant-numeric: tabular-nums }
.limit { border-top: 2px dashed var(--foreground) }
.limit span { position: absolute; bottom: 4px; padding: 0 0.3rem; border-radius: 4px; background: var(--background); color: var(--foreground); font-weight: 600 }

.bar { position: relative; display: flex; flex: 1; flex-direction: column-reverse }
.bar:hover, .bar:focus-visible { background: color-mix(in oklab, var(--foreground) 6%, transparent) }
.bar i { flex: none }
.bar .adds-nothing { min-height: 4px }
.bar i:last-child { border-radius: 3px 3px 0 0 }

.hours { display: grid; grid-template-columns: repeat(8, minmax(0, 1fr)); font-size: 0.75rem; color: var(--muted-foreground); white-space: nowrap }
figcaption { display: flex; flex-wrap: wrap; gap: 0.25rem 1rem; margin-top: 0.35rem }
figcaption span { display: flex; align-items: center; gap: 0.35rem }
figcaption i { width: 0.8rem; height: 0.8rem; border-radius: 3px }

.connected { background: var(--connected) }
.offered { background: var(--held) }
.overloaded { background: var(--over) }
.fits { background: var(--fits) }
.too-much { background: var(--stripes) }
.elsewhere { box-sizing: border-box; border: 1.5px dotted var(--muted-foreground); background: color-mix(in oklab, var(--muted-foreground) 15%, var(--background)) }

@media (width < 40rem) {
  .hours span:nth-child(even) { visibility: hidden }
}
