.memo {
  display: flex;
  flex-direction: column;
  gap: 0.55rem;
  padding: 1rem 1.2rem;
  border: 1px solid var(--note-edge);
  border-radius: var(--radius);
  background: var(--note);
}

h2 {
  margin: 0;
  color: var(--muted-foreground);
  font: 600 0.72rem var(--font-sans);
  letter-spacing: 0.07em;
  text-transform: uppercase;
}

blockquote { margin: 0; padding: 0; border: 0; color: inherit; font: italic 1.15rem/1.3 var(--font-heading) }

ol {
  display: grid;
  gap: 0.45rem;
  margin: auto 0 0;
  padding: 0.7rem 0 0;
  border-top: 1px dashed var(--note-edge);
  font-size: 0.87rem;
  line-height: 1.3;
  list-style: none;
}

li { display: grid; grid-template-columns: auto 1fr; align-items: center; gap: 0.7rem; margin: 0 }
li :global(svg) { width: 1.3rem; height: 1.3rem }
.watched { color: var(--watched) }
.forced { color: var(--forced) }
