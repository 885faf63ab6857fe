.bench > header { row-gap: 0.5rem; align-items: center; justify-content: space-between }
.bench :global([role="tablist"]) { gap: 0.25rem; border: 0; box-shadow: none }

.bench :global([role="tab"]) {
  margin: 0;
  padding: 0 0.65rem;
  min-height: 2.1rem;
  border: 1px solid var(--border);
  border-radius: 0.6rem;
  color: var(--foreground);
}

.bench :global([role="tab"][aria-selected="true"]) {
  border-color: var(--foreground);
  box-shadow: inset 0 0 0 1px var(--foreground);
  background: var(--paper);
}

.sources { display: grid; grid-template-columns: repeat(auto-fit, minmax(min(20rem, 100%), 1fr)); gap: 0.7rem; padding: 0 }

.source { display: flex; flex-direction: column; gap: 0.5rem; padding: 0.6rem; border-radius: var(--radius) }
.watched { --source: var(--watched); background: var(--watched-wash) }
.forced { --source: var(--forced); background: var(--forced-wash) }

h3 { margin: 0; display: flex; flex-wrap: wrap; align-items: center; gap: 0 0.4rem; color: var(--source); font: 700 0.9rem var(--font-sans) }
h3 small { margin-inline-start: auto; color: inherit; font-size: 0.8rem; font-weight: 400 }

footer { margin-top: auto; display: flex; flex-wrap: wrap; align-items: center; gap: 0.4rem 1rem; font-size: 0.85rem }
footer label { display: flex; align-items: center; gap: 0.5rem }
footer select { width: auto }
footer p { flex: 1 1 18rem; color: var(--muted-foreground); font-size: 0.78rem; line-height: 1.3 }

@media (width < 40rem) {
  .bench :global([role="tablist"]) { display: grid; grid-template-columns: repeat(6, 1fr); width: 100% }
  .bench :global([role="tab"]) { justify-content: center; padding: 0.3rem 0; font-size: 0.75rem }
  .bench :global([role="tab"] .factor-name) { flex-direction: column; gap: 0.1rem }
}
