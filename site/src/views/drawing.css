/* Lengths here are in the plan's inches, and --pixel is one pixel of the screen. */
path { fill: none }

text {
  font-size: calc(11 * var(--pixel));
  text-anchor: middle;
  dominant-baseline: central;
  text-rendering: geometricPrecision;
  fill: var(--plan-ink);
}

.ceiling { fill: var(--plan-ceiling) }
.walls { stroke: var(--plan-wall); stroke-width: calc(2.5 * var(--pixel)) }
.tile-minor { stroke: var(--plan-grid); stroke-width: calc(0.4 * var(--pixel)) }
.tile-major { stroke: var(--plan-grid); stroke-width: var(--pixel) }
.ruler { fill: var(--plan-faint) }

.obstacle rect { fill: var(--body); stroke: var(--edge); stroke-width: calc(1.25 * var(--pixel)) }
.obstacle line { stroke: var(--edge); opacity: 0.45 }
.obstacle text {
  font-weight: 600;
  letter-spacing: 0.04em;
  stroke: var(--body);
  stroke-width: calc(4 * var(--pixel));
  stroke-linejoin: round;
  paint-order: stroke;
}
.obstacle-beam { --body: light-dark(#ecd9cd, #54352c); --edge: light-dark(#9a5b3c, #c98a68) }
.obstacle-duct { --body: light-dark(#e2e9f0, #27415f); --edge: light-dark(#6d8399, #86a5c6) }
.obstacle-duct line { stroke-dasharray: 0.4 11.6; stroke-dashoffset: -6 }

.bed { stroke: light-dark(#0000000a, #030a1480) }
.bed.over-limit { stroke: color-mix(in srgb, var(--plan-alarm) 38%, transparent) }
.tube { stroke: var(--pipe) }
.shine { stroke: #fff; opacity: 0.35 }
.pencil { stroke: #10151c; stroke-width: 0.16 }
.coupling { stroke: light-dark(#27313d, #f4f7fb) }
.unbuilt { stroke: var(--plan-alarm); opacity: 0.2; stroke-linejoin: round }
.unbuilt-line {
  stroke: var(--plan-alarm);
  stroke-width: calc(1.5 * var(--pixel));
  stroke-dasharray: calc(6 * var(--pixel)) calc(4 * var(--pixel));
}

.dip path { fill: light-dark(#1a243020, #030a1450); stroke: var(--plan-ink); stroke-width: var(--pixel) }
.dip .slopes { stroke-dasharray: calc(3 * var(--pixel)) }

.angle, .dip text {
  font-size: calc(12.5 * var(--pixel));
  font-weight: 700;
  stroke: var(--plan-ceiling);
  stroke-width: calc(4 * var(--pixel));
  stroke-linejoin: round;
  paint-order: stroke;
}

.access-box rect { fill: #d5dce5; stroke: #6b7887; stroke-width: calc(1.5 * var(--pixel)) }
.access-box circle { fill: #6b7887 }
.access-box text {
  font-size: calc(14 * var(--pixel));
  font-weight: 800;
  fill: #14202e;
  stroke: #d5dce5;
  stroke-width: calc(4 * var(--pixel));
  stroke-linejoin: round;
  paint-order: stroke;
}
