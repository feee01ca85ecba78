.welcome {
  position: relative;
  isolation: isolate;
  display: grid;
  grid-template-columns: repeat(auto-fit, minmax(min(100%, 20rem), 26rem));
  place-content: center;
  align-items: center;
  gap: 2rem 4rem;
  min-height: 100dvh;
  padding: 2rem 1rem 6rem;
  background: linear-gradient(color-mix(in oklab, var(--primary) 12%, var(--background)), var(--background));
}
.wordmark { display: flex; align-items: center; gap: 0.5rem; font-size: 1.25rem; font-weight: 700; color: var(--primary-text) }
h2 { font-size: clamp(1.6rem, 4vw, 2.5rem); line-height: 1.15 }
h2 + p { font-size: 1.05rem; color: var(--muted-foreground) }
.welcome > svg { position: absolute; z-index: -1; inset: auto 0 0; width: 100%; height: 26vh }
.peaks { fill: color-mix(in oklab, var(--primary) 16%, var(--background)) }
.hills { fill: color-mix(in oklab, var(--primary) 38%, var(--background)) }
