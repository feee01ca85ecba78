.terms { font-size: 1.4rem; font-weight: 700; line-height: 1.25; overflow-wrap: anywhere }
.choices { display: grid; grid-template-columns: 7rem minmax(0, 1fr); align-items: start; gap: 1rem }
.later > div { flex: 1; min-width: 0; overflow-wrap: anywhere }
.later small { white-space: normal }
