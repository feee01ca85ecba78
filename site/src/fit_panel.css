h3 { font-size: 0.9rem }
.verdict p { margin: 0 }
.way { display: grid; gap: 0.15rem }

/* The padding puts each strip's hours under the chart's. */
.way > .plain { position: relative; display: grid; grid-template-columns: minmax(0, 1fr); gap: 0.2rem; width: 100%; padding: 0.3rem 0 0.3rem var(--axis-width) }
.way > .plain::before { content: ""; position: absolute; inset: 50% auto auto 1rem; width: 0.9rem; height: 0.9rem; translate: 0 -50%; border: 2px solid var(--muted-foreground); border-radius: 50% }
.way > .plain[aria-pressed=true] { background: none }
.way > .plain[aria-pressed=true]::before { border: 0.3rem solid var(--primary) }
.label { display: flex; flex-wrap: wrap; justify-content: space-between; column-gap: 1rem; font-size: 0.8rem }
