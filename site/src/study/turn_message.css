/* However long the case is, this stays in the window. It's narrower than the list of arrows by the
   width of their buttons, so it never covers one. In a very short window it can be lifted over
   the masthead. */
.turn-message {
  position: sticky;
  bottom: 0.4rem;
  z-index: 6;
  align-self: start;
  max-width: calc(clamp(50% - 0.75rem, 20rem, 100%) - 6rem);
  margin: 0;
  padding: 0.4rem 0.6rem;
  border: 1px solid var(--note-edge);
  background: var(--note);
  box-shadow: 0 1px 6px rgb(0 0 0 / 0.15);
  font-size: 0.82rem;
  line-height: 1.3;
}

.turn-message.refused { color: var(--wrong) }

/* While it has nothing to say it takes no room, but is still there for a screen reader to watch. */
.turn-message:empty { position: absolute; bottom: auto; padding: 0; border: 0; box-shadow: none }
