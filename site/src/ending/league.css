.league :global(:is(th, td)) { height: 2.1rem; padding-block: 0; font-variant-numeric: tabular-nums }
.league :global(th:nth-child(2)) { width: 50% }
.league .badge { margin-inline: 0.4rem 0 }
.league :global(tr:has(.yours)) { --row-background: var(--forced-wash) }

.days { display: grid; grid-template-columns: 2rem 1fr; align-items: center; gap: 0.5rem }
.days b { text-align: end }
.bar { display: block; height: 0.55rem; border-radius: 0.2rem; background: var(--gulls) }
.better { color: var(--right) }
.worse { color: var(--wrong) }

@media (width < 40rem) {
  .league :global(table) { table-layout: fixed; width: 100% }
  .league :global(:is(th, td)) { padding: 0.2rem 0.3rem; font-size: 0.82rem; white-space: normal }
  .league :global(th:nth-child(2)) { width: 28% }
  .league :global(th:nth-child(3)) { width: 20% }
}
