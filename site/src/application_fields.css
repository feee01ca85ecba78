.application { display: grid; grid-template: auto 1fr / minmax(0, 27rem) minmax(0, 1fr); align-items: start; gap: 1rem 2.5rem; width: 100% }
.application > aside { grid-row: span 2 }
@media (width < 68rem) {
  .application { grid-template: none / minmax(0, 1fr); gap: 1.5rem }
  .application > aside { grid-row: auto }
}

.pair { display: grid; grid-template-columns: 3fr 2fr; gap: 1rem }
.examples { --gap: 0.25rem 0.75rem; margin-top: 0.4rem; font-size: 0.8rem }

.purposes { display: grid; grid-template-columns: repeat(5, minmax(0, 1fr)); gap: 4px }
.purposes label { position: relative; display: grid; grid-template-columns: none; place-content: start center; justify-items: center; gap: 0.25rem; padding: 0.6rem 0.1rem 0.5rem; border: 1px solid var(--input); border-radius: var(--radius); background: var(--card); font-size: 0.78rem; line-height: 1.15; text-align: center }
.purposes :global(svg) { width: 1.4rem; height: 1.4rem }
.purposes input { position: absolute; inset: 0; width: 100%; height: 100%; margin: 0; opacity: 0; cursor: pointer }
.purposes label:has(:checked) { border-color: var(--primary); background: var(--primary); color: var(--primary-foreground) }
.purposes label:has(:focus-visible) { outline: 2px solid var(--ring); outline-offset: 1px }
