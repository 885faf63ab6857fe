.twins { display: grid; grid-template-columns: repeat(auto-fit, minmax(min(20rem, 100%), 1fr)); gap: 0.8rem }

/* The days go by quickly here, so a slower fade keeps the picture from flashing. */
.twin { --fade: 0.6s; overflow: hidden; border-radius: var(--radius) }
.twin :global(.scene) { border-radius: 0 }
.untouched { background: var(--watched-wash); color: var(--watched) }
.remedied { background: var(--forced-wash); color: var(--forced) }
.score { padding: 0.2rem 1rem; font-variant-numeric: tabular-nums; text-align: center }
.score b { font-size: 1.9rem }

.twin-logs { --row-height: 1.75rem }
.today { position: absolute; top: 0; color: var(--muted-foreground); font-size: 0.8rem }

/* The longest total fits on one line, so the panel keeps its height as the days go by. */
.totals { display: grid; grid-template-columns: repeat(auto-fit, minmax(9.6rem, 1fr)); gap: 0.5rem; margin: 0; font-size: 0.85rem }
.totals div { display: flex; flex-direction: column; padding: 0.4rem 0.5rem; border-radius: 0.5rem; background: var(--watched-wash) }
.totals .changed { background: var(--forced-wash) }
.totals dt { color: inherit }
.totals dd { margin: 0; font-size: 0.78rem; font-variant-numeric: tabular-nums }
.totals b { font-size: 0.85rem }
.totals dd:last-child { color: var(--muted-foreground) }
