header {
  display: grid;
  grid-template-columns: 1fr auto 1fr;
  align-items: center;
  gap: 0 16px;
  min-height: 52px;
  padding: 0 16px;
  border-bottom: 1px solid var(--border);
}

h1 { display: flex; align-items: center; gap: 10px; margin: 0; font-size: 1.1rem; white-space: nowrap }
.logo { flex: none; width: 30px; background: none }
.logo rect { fill: #11263f }
.logo path { fill: none; stroke: var(--pipe); stroke-width: 2.6 }
.actions { grid-column: 3; display: flex; justify-content: end; gap: 4px }
