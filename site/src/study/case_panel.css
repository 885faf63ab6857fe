.case { outline: none }
.line, .lists p { padding-block: 0.55rem }
.line { display: grid; grid-template-columns: minmax(0, 1fr) auto; align-items: center; gap: 0.5rem; width: 100%; text-align: start }
.line:hover { background: var(--paper) }

/* The button is at the top of its line, so that it stays put as the line's words change. */
.arrows li { display: grid; grid-template-columns: minmax(0, 1fr) auto; align-items: start; gap: 0.5rem }
.turn { min-height: 2rem; margin-block: 0.2rem }

/* However long the case is, this stays in the window. It's narrower than the list of arrows by the
   width of their buttons, so it never covers one. */
.report {
  position: sticky;
  bottom: 0.4rem;
  align-self: start;
  max-width: calc(clamp(50% - 0.75rem, 20rem, 100%) - 6rem);
  margin: 0;
  padding: 0.4rem 0.6rem;
  border: 1px solid var(--note-edge);
  background: var(--note);
  box-shadow: 0 1px 6px rgb(0 0 0 / 0.15);
  font-size: 0.82rem;
  line-height: 1.3;
}

.report.refused { color: var(--wrong) }

/* While it has nothing to say it takes no room, but is still there for a screen reader to watch. */
.report:empty { position: absolute; bottom: auto; padding: 0; border: 0; box-shadow: none }

/* A line that takes the focus stops clear of the report. */
.line { scroll-margin-bottom: 8rem }
