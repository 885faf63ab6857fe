.weeks { position: absolute; inset: 0; display: flex; margin: 0; padding: 0; list-style: none }

li {
  position: relative;
  flex: 1;
  min-width: 0;
  margin: 0;
  background: color-mix(in srgb, var(--foreground) 3%, transparent);
  box-shadow: inset 1px 0 var(--card);
  color: var(--muted-foreground);
  font-size: 0.7rem;
  line-height: 1.4rem;
  text-align: center;
}

li.watched { background: var(--watched-wash); color: var(--watched) }

@media (width < 40rem) {
  li:not(:nth-child(4n)) .week-number { display: none }
}
