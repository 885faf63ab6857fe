.airfields { width: min(32rem, 100% - 1.5rem); max-width: none }
h2 { font: 700 1.5rem var(--font-heading) }
p:not(.danger), label { color: var(--muted-foreground); font-size: 0.9rem; font-weight: 400 }
ul { display: grid; gap: 0.4rem; margin-block: 0 1.2rem; padding: 0; list-style: none }
li { margin: 0 }

.choice {
  display: grid;
  grid-template-columns: 2rem 1fr auto;
  align-items: center;
  width: 100%;
  padding: 0.6rem 0.8rem;
  border: 1px solid var(--border);
  border-radius: var(--radius);
  text-align: start;
}

.choice:hover { background: var(--paper) }
.choice[aria-current="true"] { border-color: var(--watched); background: var(--watched-wash) }

form { gap: 0.4rem }
input { flex: 1 1 5rem; width: auto; min-width: 0 }
footer { display: flex; flex-wrap: wrap; justify-content: space-between; gap: 0.5rem }
