.chart { display: grid; grid-template-columns: auto minmax(0, 1fr); gap: 0.7rem; font-size: 0.85rem }
.rows { display: grid; grid-auto-rows: var(--row-height, 1.25rem); padding-top: 1.5rem }
.plot { position: relative; container-type: inline-size; --day-width: calc(100cqw / 182) }
.lanes { position: relative; display: grid; grid-auto-rows: minmax(0, 1fr); gap: 1px; padding-block: 3px }
.lane { width: 100%; height: 100%; stroke: var(--tint); stroke-width: 0.76 }

.picker { position: absolute; inset: 0 auto 0 0; cursor: ew-resize; touch-action: pan-y; user-select: none }
input { display: block; width: 100%; height: 100%; margin: 0; opacity: 0; pointer-events: none }

.cursor {
  position: absolute;
  inset-block: 1.5rem 0;
  width: var(--day-width);
  border-radius: 1px;
  outline: 1.5px solid var(--foreground);
}

.plot:has(input:focus-visible) .cursor { outline: 3px solid var(--ring) }

@media (width < 40rem) {
  .chart { gap: 0.3rem }
  .names :global(.factor-name span) { display: none }
}
