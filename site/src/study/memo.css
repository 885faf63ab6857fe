.memo {
  display: flex;
  flex-direction: column;
  gap: 0.55rem;
  padding: 1rem 1.2rem;
  border: 1px solid var(--note-edge);
  border-radius: var(--radius);
  background: var(--note);
}

h2 {
  color: var(--muted-foreground);
  font: 600 0.72rem var(--font-sans);
  letter-spacing: 0.07em;
  text-transform: uppercase;
}

blockquote { margin: 0; padding: 0; border: 0; color: inherit; font: italic 1.15rem/1.3 var(--font-heading) }
