.offer { border-top: 4px solid var(--held) }
.connection { border-top: 4px solid var(--fits) }
.terms { font-size: 1.4rem; font-weight: 700; line-height: 1.25 }
.day-strip { margin-bottom: 0.3rem }
.day-strip i { height: 2rem }
q { font-style: italic; overflow-wrap: anywhere }
