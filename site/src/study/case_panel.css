.case { outline: none }
.line, .lists p { padding-block: 0.55rem }
.line { display: grid; grid-template-columns: minmax(0, 1fr) auto; align-items: center; gap: 0.5rem; width: 100%; text-align: start }
.line:hover { background: var(--paper) }

/* The button is at the top of its line, so that it stays put as the line's words change. */
.arrows li { display: grid; grid-template-columns: minmax(0, 1fr) auto; align-items: start; gap: 0.5rem }
.turn { min-height: 2rem; margin-block: 0.2rem }

/* A line that takes the focus stops clear of the message about a turn. */
.line { scroll-margin-bottom: 8rem }
