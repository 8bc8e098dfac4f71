section {
  display: grid;
  grid-template: auto minmax(0, 1fr) / minmax(0, 1fr);
  gap: 2px;
  min-height: 0;
  padding: 12px 16px;
  border-left: 1px solid var(--plan-grid);
}

header { display: flex; align-items: baseline; justify-content: space-between; gap: 12px; white-space: nowrap }
h2 { margin: 0; font-size: 1rem; line-height: 28px }
p { margin: 0; overflow: hidden; color: var(--plan-faint); font-size: 0.9rem; text-overflow: ellipsis }

.bars { display: grid; grid-auto-rows: minmax(0, 24px); gap: 2px }
.bar { display: flex }
.length { container-type: inline-size; display: flex; flex-direction: column; justify-content: end }
.length div { position: relative; flex: 0 1 8px }

/* A coupling joins each piece to the one before it. */
.length + .length > div::after { content: ""; position: absolute; inset: -1px auto -1px -4px; width: 8px; background: #fff }

.length small { padding-left: 6px; color: var(--plan-ink); font-size: 10.5px; line-height: 13px; white-space: nowrap }
.length :global(.stick span) { background: repeating-linear-gradient(-60deg, #0b1a2ed0 0 2px, #0b1a2e30 2px 4px) }
.length :global(.stick i), .crowded small { display: none }

@container (max-width: 54px) {
  .length small { display: none }
}

@media (max-width: 900px) {
  section { border-top: 1px solid var(--plan-grid); border-left: 0 }
  header { flex-wrap: wrap; gap: 0 12px; margin-bottom: 6px }
}
