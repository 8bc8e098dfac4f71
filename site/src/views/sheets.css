h3, h4, h5, p { margin: 0 }

.overview { display: grid; grid-template-columns: minmax(0, 2fr) minmax(0, 1fr); align-items: center; gap: 20px; break-inside: avoid }
.overview svg { width: 100%; max-height: 460px }
.how-to { display: grid; gap: 10px; margin: 0; padding-left: 1.3em; color: var(--muted-foreground) }
.how-to b { color: var(--foreground) }

.run-sheet > * + * { margin-top: 14px }
.run-sheet > header {
  display: flex;
  align-items: baseline;
  justify-content: space-between;
  padding-bottom: 6px;
  border-bottom: 2px solid var(--foreground);
  break-after: avoid;
}

h3 { font-size: 1.35rem }
h4 { display: flex; flex-wrap: wrap; align-items: center; gap: 2px 8px; padding: 8px 0; font-size: 1.05rem; break-after: avoid }
h4 small { color: var(--muted-foreground); font-weight: 400 }

.saddles { display: grid; grid-template-columns: repeat(auto-fill, minmax(min(300px, 100%), 1fr)); align-items: end; gap: 12px 24px }
.saddles h4 { grid-column: 1 / -1 }

.piece {
  display: grid;
  grid-template-columns: 116px minmax(0, 1fr) 120px;
  gap: 8px 16px;
  padding: 10px 0;
  border-top: 1px solid var(--border);
  font-variant-numeric: tabular-nums;
  break-inside: avoid;
}

h5 { font-size: 1.15rem; line-height: 1.2 }
.work { display: grid; align-content: start; gap: 6px }
.ruled { height: 13px; margin-block: 3px; border-radius: 2px; background: var(--muted) }

.step { display: grid; grid-template-columns: 188px minmax(0, 1fr); align-items: start; gap: 4px 8px }
.step p { display: flex; align-items: center; gap: 6px; min-height: 27px }
.step em { color: var(--primary-text); font-style: normal; font-weight: 600 }
.marks { display: flex; flex-wrap: wrap; gap: 4px; margin: 0; padding: 0; list-style: none }
.marks li { margin: 0; padding: 2px 7px; border: 1px solid var(--border); border-radius: 5px; white-space: nowrap }
.marks small { color: var(--muted-foreground) }

.shapes { display: grid; align-self: center; color: var(--muted-foreground); text-align: center }
.shape { width: 100%; height: 68px; overflow: visible }
.shape path { fill: none; stroke: var(--pipe); stroke-width: 4px; stroke-linejoin: round; vector-effect: non-scaling-stroke }
.shape .start { stroke: var(--foreground); stroke-width: 8px; stroke-linecap: round }

@media screen and (max-width: 760px) {
  .overview, .step { grid-template-columns: minmax(0, 1fr) }
  .piece { grid-template-columns: minmax(0, 1fr) 90px }
  .work { grid-area: 2 / 1 / 3 / 3 }
  .shape { height: 44px }
}

@media print {
  .piece { grid-template-columns: 100px minmax(0, 1fr) 72px; gap: 10px }
  .step { grid-template-columns: 176px minmax(0, 1fr) }
  .how-to { font-size: 0.85rem }
}
