.weeks { position: absolute; inset: 0; display: flex; margin: 0; padding: 0; list-style: none }

li {
  position: relative;
  flex: 1;
  min-width: 0;
  margin: 0;
  background: color-mix(in srgb, var(--foreground) 3%, transparent);
  box-shadow: inset 1px 0 var(--card);
  color: var(--muted-foreground);
  font-size: 0.7rem;
  line-height: 1.4rem;
  text-align: center;
}

li.watched { background: var(--watched-wash); color: var(--watched) }
li.forced { background: var(--forced-wash); color: var(--forced); font-weight: 700 }
.tag { display: flex; align-items: center; justify-content: center; gap: 2px; height: 1.4rem }

/* This frames the row that a trial held on or off. */
.held {
  position: absolute;
  inset: calc(1.5rem + var(--row) * 1.25rem) 0 auto;
  height: 1.25rem;
  border-radius: 3px;
  background: color-mix(in srgb, var(--forced) 18%, transparent);
  box-shadow: inset 0 0 0 1px var(--forced);
}

@media (width < 60rem) {
  .tag span { display: none }
}

@media (width < 40rem) {
  li:not(:nth-child(4n)) .week-number { display: none }
}
