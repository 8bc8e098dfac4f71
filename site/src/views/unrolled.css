section {
  display: grid;
  grid-template: auto minmax(0, 1fr) / minmax(0, 1fr);
  gap: 2px;
  min-height: 0;
  padding: 12px 16px;
  border-left: 1px solid var(--plan-grid);
}

header { display: flex; align-items: baseline; justify-content: space-between; gap: 12px; white-space: nowrap }
h2 { margin: 0; font-size: 1rem; line-height: 28px }
p { margin: 0; overflow: hidden; color: var(--plan-faint); font-size: 0.9rem; text-overflow: ellipsis }

.bars { display: grid; grid-auto-rows: minmax(0, 24px); gap: 2px }
.bar { display: flex }
.length { container-type: inline-size; display: flex; flex-direction: column; justify-content: end }
.length div { flex: 0 1 8px; margin-right: 3px }
.length small { color: var(--plan-ink); font-size: 10.5px; line-height: 13px; white-space: nowrap }
.crowded small { display: none }

@container (max-width: 46px) {
  .length small { display: none }
}

@media (max-width: 900px) {
  section { border-top: 1px solid var(--plan-grid); border-left: 0 }
  header { flex-wrap: wrap; gap: 0 12px; margin-bottom: 6px }
}
