.study { display: grid; grid-template-columns: minmax(0, 1fr) 25rem; gap: 0.8rem }
.study > :global(:is(.log, .case)) { grid-column: 1 / -1 }

@media (width < 77rem) {
  .study { grid-template-columns: minmax(0, 1fr) 21rem }
}

@media (width < 68rem) {
  .study { grid-template-columns: minmax(0, 1fr) }
}

.watched { color: var(--watched) }
.forced { color: var(--forced); font-weight: 700 }
