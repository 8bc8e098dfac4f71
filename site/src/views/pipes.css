.cross-section { width: 100%; height: 62px; padding: 10px 14px; border-radius: var(--radius); background: var(--plan-ceiling) }
.cross-section rect { fill: #6f87a1 }
.cross-section circle { fill: var(--plan-ground); stroke: var(--pipe); stroke-width: 0.16 }

.pipe-row { display: flex; flex: 1; align-items: center; gap: 8px }
.pipe-row select { flex: 1; min-width: 0 }
