.sketch { justify-content: space-between; outline: none }

.node { cursor: grab; touch-action: none; transition: scale 0.12s, box-shadow 0.12s }
.node:hover { scale: 1.05 }
.node[aria-pressed="true"], .node.is-target { scale: 1.08; box-shadow: 0 0 0 5px color-mix(in srgb, var(--tint) 35%, transparent) }

.drawn { cursor: pointer; outline: none }
.drawn:focus-visible { --band: color-mix(in srgb, var(--ring) 30%, transparent) }
.dragged { --dashes: 5 4; color: var(--muted-foreground); pointer-events: none }

@media (hover: hover) {
  .drawn:hover { --dashes: 5 4; color: var(--wrong) }
}

p { margin: 0; min-height: 2.6em; color: var(--muted-foreground); font-size: 0.82rem; line-height: 1.3; text-align: center }
p.refused { color: var(--wrong); font-weight: 600 }

/* On a phone a hint can take three lines, and the case below mustn't move when a turn replaces it. */
@media (width < 28rem) {
  p { min-height: 4em }
}
