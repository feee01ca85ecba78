.prompt { display: flex; flex-wrap: wrap; align-items: center }
.prompt p { flex: 1 1 14rem; max-width: none; margin: 0; overflow-wrap: anywhere }
.prompt .button { border: 1px solid var(--input); background: var(--card); text-decoration: none }

ol { display: grid; gap: 0.6rem; margin: 0; padding: 0; list-style: none }
li { display: flex; align-items: center; gap: 0.6rem; margin: 0 }
.done { color: var(--muted-foreground) }
.done :global(svg) { color: var(--fits) }
