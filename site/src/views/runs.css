section { display: grid; gap: 8px; padding: 14px 16px }
header, .run-title { display: flex; align-items: baseline; justify-content: space-between; gap: 8px }
h2, h3, p { margin: 0 }
h2 { font-size: 1rem }
h3 { font-size: 0.93rem }

.run { display: grid; gap: 6px; padding: 10px 12px; border: 1px solid var(--border); border-radius: var(--radius) }
.run.flagged { border-color: color-mix(in srgb, var(--destructive) 55%, transparent) }
.total { font-variant-numeric: tabular-nums }
.facts { color: var(--muted-foreground); font-size: 0.84rem }

.gauge { position: relative; display: flex; height: 8px; border-radius: 2px; background: var(--muted) }
.gauge span { border-right: 2px solid var(--background); background: light-dark(#2f6fb5, #6ea8e8) }
.gauge.over span { background: var(--destructive) }
.gauge i { position: absolute; inset-block: -3px; width: 2px; margin-left: -2px; background: var(--foreground) }

.flag { display: grid; grid-template-columns: auto 1fr; gap: 4px 8px; margin-top: 2px; font-size: 0.9rem }
.flag > :global(svg) { margin-top: 2px; color: var(--destructive) }
.flag button { grid-column: 2; justify-self: start }
