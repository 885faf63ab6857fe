.counts { container-type: inline-size; font-size: 0.85rem; font-variant-numeric: tabular-nums }
.counts :global(table) { table-layout: fixed; width: 100% }

/* A narrow table gives up its padding, and then wraps, since a word that's cut loses its question mark. */
.counts :global(:is(th, td)) { height: 2.2rem; padding: 0 0 0 clamp(0.15rem, 5cqw - 0.65rem, 0.55rem); white-space: normal }
.counts :global(th) { font-size: 0.78rem }
.counts :global(th *) { white-space: inherit }
.counts :global(th:first-child) { width: 28% }
.counts :global(th:nth-child(2)) { width: 26% }
.counts :global(th:last-child) { width: 22% }

.share { display: grid; gap: 2px; line-height: 1.15 }
.track { width: 90%; height: 4px; border-radius: 2px; background: color-mix(in srgb, var(--tint) 16%, transparent) }
.bar { display: block; height: 100%; border-radius: 2px; background: var(--tint); transition: width 0.25s }
.clear { color: var(--source); font-weight: 700 }
