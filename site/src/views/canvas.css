.canvas { position: relative; flex: 1; min-height: 0 }
svg { position: absolute; inset: 0; width: 100%; height: 100%; touch-action: none; user-select: none }
svg.placing { cursor: crosshair }
svg.placing .handle { pointer-events: none }
svg.dragging:not(.placing), svg.dragging .handle { cursor: grabbing }

.handle { cursor: grab; outline: none }
.outline { fill: transparent; stroke-width: calc(1.5 * var(--pixel)); stroke-linejoin: round }
.handle:is(:hover, :focus-visible) .outline { fill: #ffffff12 }
.handle[aria-pressed="true"] .outline {
  fill: #ffffff14;
  stroke: #fff;
  stroke-dasharray: calc(4 * var(--pixel)) calc(3 * var(--pixel));
}

.reach { fill: transparent }
.knob { fill: #fff; stroke: var(--plan-ground); stroke-width: calc(1.5 * var(--pixel)) }
.handle:is(:hover, :focus-visible) .reach { fill: #ffffff30 }
.handle[aria-pressed="true"] .reach { fill: #ffb45455 }
.handle[aria-pressed="true"] .knob { fill: var(--plan-handle) }

.extra { cursor: crosshair; fill: var(--plan-handle); stroke: var(--plan-ground); stroke-width: 2 }

.alarm { pointer-events: none; fill: #e5303c }
.alarm .halo { opacity: 0.3 }
.alarm path { stroke: #fff; stroke-width: 2.6; stroke-linecap: round }

@media (max-width: 900px) {
  .canvas { flex: none; aspect-ratio: 5 / 4 }
}

@media print {
  .canvas { flex: none; aspect-ratio: 5 / 4 }
  .handle, .extra { display: none }
}
