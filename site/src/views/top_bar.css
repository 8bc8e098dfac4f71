header {
  display: grid;
  grid-template-columns: 1fr auto 1fr;
  align-items: center;
  gap: 0 16px;
  min-height: 52px;
  padding: 0 16px;
  border-bottom: 1px solid var(--border);
}

h1 { display: flex; align-items: center; gap: 10px; margin: 0; font-size: 1.1rem; white-space: nowrap }
.logo { flex: none; width: 30px; background: none }
.logo rect { fill: #11263f }
.logo path { fill: none; stroke: var(--pipe); stroke-width: 2.6 }
.actions { grid-column: 3; display: flex; justify-content: end; gap: 4px }
.screens { align-self: stretch; margin: 0; border: 0; box-shadow: none }

@media (max-width: 700px) {
  header { grid-template-columns: 1fr auto; gap: 0 4px; padding: 8px 12px 0 }
  h1 { font-size: 0.95rem; white-space: normal; line-height: 1.1 }
  .actions { grid-area: 1 / 2 }
  .screens { grid-area: 2 / 1 / 3 / 3 }
}

@media print {
  header { display: none }
}
