.scene { position: relative; display: grid; margin: 0; overflow: hidden; border-radius: var(--radius) }
svg { display: block; width: 100%; min-height: 100%; background: linear-gradient(#86c3e0, #e6f2ec 42%) }

figcaption {
  position: absolute;
  inset: 0.6rem auto auto 0.6rem;
  max-width: calc(100% - 1.2rem);
  margin: 0;
  padding: 0.25rem 0.7rem;
  border-radius: 0.5rem;
  background: color-mix(in srgb, var(--card) 92%, transparent);
  color: var(--foreground);
  font-size: 0.85rem;
}

.sun { fill: #ffdf80; stroke: #ffdf8055; stroke-width: 22; transition: opacity var(--fade, 0.25s) }
.sun.is-hidden { opacity: 0 }

.actor { transition: var(--fade, 0.25s); transition-property: opacity, visibility, translate }
.actor:not(.is-on) { opacity: 0; visibility: hidden }

@media (prefers-reduced-motion: no-preference) {
  .actor:is(.boats, .mowing):not(.is-on) { translate: -30px 0 }
  .actor.van:not(.is-on) { translate: 40px 0 }
  .actor.gulls:not(.is-on) { translate: 0 -24px }
  .actor.worms:not(.is-on) { translate: 0 10px }
}

@media (width < 40rem) {
  figcaption { position: static; max-width: none; border-radius: 0; background: var(--card) }
}
