.line { display: grid; grid-template-columns: minmax(0, 19rem) minmax(0, 1fr); align-items: start; gap: 2rem }
.line :global(.poles) { max-height: 75vh; padding: 0.4rem; border: 1px solid var(--border); border-radius: var(--radius) }
.line :global(.tree-arrow) { box-sizing: content-box; flex: none; width: 1rem; min-width: 0; padding-inline-start: calc(4px + var(--depth) * var(--pole-indent)) }
article { --gap: 1.25rem }

@media (width < 68rem) {
  .line { grid-template-columns: minmax(0, 1fr); gap: 1.25rem }
  .line :global(.poles) { max-height: 13rem }
}
