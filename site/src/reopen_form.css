.terms { font-size: 1.4rem; font-weight: 700; line-height: 1.25; overflow-wrap: anywhere }
.later > div { flex: 1; min-width: 0; overflow-wrap: anywhere }
.later small { white-space: normal }
