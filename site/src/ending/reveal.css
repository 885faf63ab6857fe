.reveal { display: grid; grid-template-columns: minmax(0, 1fr); gap: 0.8rem }
.pair { display: grid; grid-template-columns: repeat(auto-fit, minmax(min(22rem, 100%), 1fr)); gap: 0.8rem }

.verdict {
  display: grid;
  gap: 0.8rem;
  justify-items: center;
  padding: 1.2rem;
  border: 1px solid var(--note-edge);
  border-radius: var(--radius);
  background: var(--note);
}

.verdict p { margin: 0; font: 700 clamp(1.2rem, 3vw, 1.55rem) / 1.25 var(--font-heading); text-align: center; text-wrap: balance }

.medals { display: flex; flex-wrap: wrap; justify-content: center; gap: 0.4rem 2rem; margin: 0; padding: 0; list-style: none }
.medals li { display: flex; align-items: center; gap: 0.45rem; margin: 0; color: var(--muted-foreground) }
.medals :global(svg) { width: 1.6rem; height: 1.6rem; stroke-width: 1.5 }
.medals .won { color: var(--foreground); font-weight: 600 }
.medals .won :global(svg) { fill: #f6c445; color: var(--forced) }

footer { display: flex; flex-wrap: wrap; justify-content: center; gap: 0.6rem; padding-block: 0.8rem }

@media (width < 44rem) {
  .medals { flex-direction: column }
}
