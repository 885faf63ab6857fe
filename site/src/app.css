.page { max-width: 80rem; margin-inline: auto; padding: 0 clamp(0.6rem, 2vw, 1.5rem) 2rem }
.masthead { display: flex; flex-wrap: wrap; align-items: center; gap: 0.4rem 1rem; padding-block: 0.6rem }
h1 { margin: 0 auto 0 0; font-size: 1.8rem }

/* The budget stays in sight while the player scrolls down to spend it. */
.masthead { position: sticky; top: 0; z-index: 5; background: var(--paper) }
.purse { display: flex; gap: 1.2rem; margin: 0 }
.purse div { display: flex; align-items: baseline; gap: 0.4rem }
.purse dt { color: var(--muted-foreground); font-size: 0.8rem; font-weight: 400 }
.purse dd { margin: 0; font-size: 1.15rem; font-weight: 700; font-variant-numeric: tabular-nums }
