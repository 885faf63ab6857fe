.page { max-width: 80rem; margin-inline: auto; padding: 0 clamp(0.6rem, 2vw, 1.5rem) 2rem }
main { scroll-margin-top: 100vh }
.alert { margin-bottom: 0.8rem }

/* The budget stays in sight while the player scrolls down to spend it. */
.masthead {
  position: sticky;
  top: 0;
  z-index: 5;
  display: flex;
  flex-wrap: wrap;
  align-items: center;
  gap: 0 1rem;
  padding-block: 0.55rem;
  background: var(--paper);
}

/* Whatever is scrolled to, or takes the focus, stops clear of the masthead. */
:where(main) :global(:where(*)) { scroll-margin-top: 4rem }

h1 { margin: 0; font-size: 1.8rem }
.masthead button { margin-inline-end: auto; color: var(--foreground) }

.purse { display: flex; gap: 1.2rem; margin: 0 }
.purse div { display: flex; align-items: baseline; gap: 0.4rem }
.purse dt { color: var(--muted-foreground); font-size: 0.8rem; font-weight: 400 }
.purse dd { margin: 0; font-size: 1.15rem; font-weight: 700; font-variant-numeric: tabular-nums }

/* On a phone the title has a line to itself, which scrolls away. */
@media (width < 48rem) {
  .masthead { top: -2.35rem; gap: 0; padding-block: 0 0.2rem }
  h1 { width: 100%; font-size: 1.6rem; line-height: 2.6rem }
  .masthead button { padding-inline: 0.2rem }
  .purse div { flex-direction: column; align-items: end; gap: 0; line-height: 1.15 }
}
