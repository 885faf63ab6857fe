.remedies { display: flex; flex-direction: column; width: min(42rem, 100% - 1.5rem); max-width: none; padding: 0 }

/* Only the choices scroll, so the buttons are always in view and never cover one. */
form { display: flex; flex-direction: column; gap: 0; min-height: 0 }
.choices { display: grid; grid-auto-rows: max-content; gap: 0.8rem; padding: 1.5rem 1.5rem 0.8rem; overflow-y: auto }
footer { flex: none; margin: 0; padding: 0.8rem 1.5rem }

h2 { margin: 0 0 -0.5rem; font: 700 1.5rem var(--font-heading) }
p { color: var(--muted-foreground); font-size: 0.9rem }
.prediction { min-height: 1.5em; color: var(--foreground) }
fieldset { display: grid; grid-template-columns: 1fr 1fr; gap: 0.5rem; margin: 0; padding: 0; border: 0 }

label {
  display: flex;
  flex-wrap: wrap;
  align-content: start;
  align-items: center;
  gap: 0.3rem 0.6rem;
  width: auto;
  padding: 0.5rem 0.7rem;
  border: 1px solid var(--border);
  border-radius: var(--radius);
  line-height: 1.25;
  cursor: pointer;
}

label:has(:checked) { border-color: var(--forced); background: var(--forced-wash) }
input { flex: none; margin: 0; scroll-margin-block: 1rem 6rem }
small { display: block; color: var(--muted-foreground) }
.measure { flex: 1 }
.trials { display: flex; align-items: center; gap: 0.5rem; width: 100%; text-wrap: balance }

@media (width < 44rem) {
  fieldset { grid-template-columns: 1fr }
  .measure { display: flex; flex-wrap: wrap; align-items: baseline; column-gap: 0.4rem }
}

@media (width < 30rem) {
  label :global(.factor-icon) { display: none }
}
