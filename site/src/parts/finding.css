/* A standing comes from forced days, so it's amber. Shown isn't green, since it may be a fluke. */
.standing { flex: none; border: 1px solid var(--border); background: none; color: var(--muted-foreground) }
.shown { border-color: var(--forced); background: var(--forced); color: var(--card) }
.hinted { border-color: var(--forced); background: var(--forced-wash); color: var(--forced) }
.not_shown { border-color: var(--muted-foreground); color: var(--foreground) }
.untested { border-style: dashed }
.against { border-color: var(--wrong); color: var(--wrong) }

.figures { color: var(--muted-foreground); font-size: 0.8rem; font-weight: 400; font-variant-numeric: tabular-nums }

.finding { display: flex; flex-wrap: wrap; align-items: center; gap: 0.15rem 0.5rem }
.finding b { min-width: 9em }
.remark { width: 100%; color: var(--foreground); font-size: 0.8rem; font-weight: 400 }
