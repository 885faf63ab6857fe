.board { position: relative; width: 100%; max-width: 21.5rem; margin-inline: auto; user-select: none }
svg { display: block; width: 100%; overflow: visible }
.place { position: absolute; width: 18.6%; aspect-ratio: 1; translate: -50% -50% }

.place > :global(*) {
  display: grid;
  place-content: center;
  width: 100%;
  height: 100%;
  padding: 0;
  border: 2px solid var(--tint);
  border-radius: 50%;
  background: color-mix(in srgb, var(--tint) 10%, var(--card));
  font-size: 0.72rem;
  font-weight: 600;
  line-height: 1;
}

.place :global(.factor-name) { flex-direction: column; gap: 0.2rem }
.place :global(.factor-icon) { width: 1.35rem; height: 1.35rem }

.band { stroke: var(--band, transparent); stroke-width: 18; stroke-linecap: round }
.line { stroke: currentColor; stroke-width: 2.5; stroke-dasharray: var(--dashes, none) }
.head { fill: currentColor }
