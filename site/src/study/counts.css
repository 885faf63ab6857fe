.counts { font-size: 0.85rem; font-variant-numeric: tabular-nums }
.counts :global(table) { table-layout: fixed; width: 100% }
.counts :global(:is(th, td)) { height: 2.2rem; padding: 0 0.2rem 0 0.55rem; white-space: nowrap }
.counts :global(th) { font-size: 0.78rem }
.counts :global(th:nth-child(-n + 2)) { width: 27.5% }
.counts :global(th:last-child) { width: 21% }

.share { display: grid; gap: 2px; line-height: 1.15 }
.track { width: 90%; height: 4px; border-radius: 2px; background: color-mix(in srgb, var(--tint) 16%, transparent) }
.bar { display: block; height: 100%; border-radius: 2px; background: var(--tint); transition: width 0.25s }
.clear { color: var(--source); font-weight: 700 }
