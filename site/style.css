@import "stet/look";

/* The blue of a glacial river, on warm grays. */
@palette { color: #0e6f8e; gray: warm }

:root {
  /* Every chart, map and picker gives these colors the same meaning. Stripes mark what doesn't fit, for those who can't tell red from green. */
  --connected: light-dark(#4a8fab, #4f9dbd);
  --held: light-dark(#f0a81f, #e3a72f);
  --fits: light-dark(#3fa564, #4cb874);
  --over: light-dark(#d23b3b, #ef6363);
  --stripes: repeating-linear-gradient(135deg, var(--over) 0 2px, color-mix(in oklab, var(--over) 25%, var(--background)) 2px 6px);

  /* These keep the hours lined up between a chart and the strips under it. */
  --axis-width: 3rem;
  --hour-gap: clamp(1px, 0.3vw, 4px);
}

.alert + .stats, .card + .stats { margin-top: 1.5rem }
.stats { grid-template-columns: repeat(4, minmax(0, 1fr)); column-gap: 1.5rem }
.stats dd:first-of-type { font-size: clamp(1.4rem, 2vw, 1.9rem); white-space: nowrap }
@media (width < 40rem) {
  .stats { grid-template-columns: repeat(2, minmax(0, 1fr)) }
}

.with-aside { display: grid; grid-template-columns: minmax(0, 1fr) 19rem; align-items: start; gap: 2rem }
@media (width < 68rem) {
  .with-aside { grid-template-columns: minmax(0, 1fr) }
}

.whole-width, .alert { max-width: none }
.changed-from { display: block; margin-top: 0.2rem; color: var(--muted-foreground); font-weight: normal }
.hour-span { white-space: nowrap }

/* A cell for each hour of the day. */
.day-strip { display: flex; gap: var(--hour-gap) }
.day-strip i { flex: 1; height: 0.7rem; border-radius: 2px; background: var(--border) }
.day-strip .fits { background: var(--fits) }
.day-strip .too-much { background: var(--stripes) }

.account { flex-wrap: nowrap; justify-content: space-between }
.account a { display: flex; align-items: center; gap: 0.5rem; min-width: 0; color: inherit; text-decoration: none }
.account a > span:last-child { overflow: hidden; text-overflow: ellipsis; white-space: nowrap }

.sign-in { width: 100%; max-width: 24rem; margin-inline: auto }
.signed-out { visibility: hidden }
.sign-in-again { width: 26rem; border: 0; background: none; box-shadow: none }
.sign-in-again[open] { display: grid; gap: 1rem }
.sign-in-again > .row { order: -1 }
.sign-in-again::backdrop { background: var(--background) }
fieldset[name=code] { display: contents }
