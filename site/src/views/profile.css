figure { margin: 0; break-inside: avoid }
figcaption { color: var(--muted-foreground) }
figcaption b { color: var(--foreground) }

/* Lengths in the picture are in inches, and --pixel is about one pixel of the screen. */
svg { width: 100%; max-height: 130px }
path { fill: none; stroke: var(--plan-ink) }
text { font-size: calc(11 * var(--pixel)); font-weight: 700; text-rendering: geometricPrecision; fill: var(--plan-ink) }

.guide { stroke-width: var(--pixel); stroke-dasharray: calc(3 * var(--pixel)) }
.hanging { fill: var(--plan-grid); stroke: var(--plan-faint); stroke-width: var(--pixel) }
