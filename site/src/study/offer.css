.offer { display: grid; grid-auto-flow: column; grid-auto-columns: 1fr; gap: 0.5rem }

button {
  display: grid;
  gap: 0;
  height: auto;
  padding: 0.35rem 0.3rem;
  border: 0;
  background: var(--source);
  color: var(--card);
  line-height: 1.25;
  text-align: center;
}

button:hover { filter: brightness(1.12) }
button[aria-disabled="true"] { opacity: 0.55; filter: none; cursor: not-allowed }
small { color: inherit; font-size: 0.78rem; font-weight: 400 }
