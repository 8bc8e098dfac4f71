h3 { margin: 0 0 8px; font-size: 1.15rem; break-after: avoid }
p { margin: 0 }
.tables { display: grid; grid-template-columns: repeat(auto-fit, minmax(min(100%, 22rem), 1fr)); gap: 24px 32px }
.tables section { min-width: 0 }

ol { display: grid; grid-template-columns: repeat(auto-fill, minmax(14rem, 1fr)); gap: 12px 20px; margin: 0; padding: 0; list-style: none }
li { margin: 0; break-inside: avoid }
li p { display: flex; flex-wrap: wrap; gap: 0 14px; margin-top: 3px; font-variant-numeric: tabular-nums }

/* The hatched part is what's left over. */
.stock {
  display: flex;
  height: 12px;
  overflow: hidden;
  border-radius: 2px;
  background: repeating-linear-gradient(-45deg, var(--border) 0 2px, transparent 2px 5px);
  print-color-adjust: exact;
}

.stock span { border-right: 2px solid var(--background); background: linear-gradient(#9fb0c3, #cfd9e4 30%, #7d8fa4) }

@media screen and (max-width: 760px) {
  ol { grid-template-columns: 1fr 1fr }
}
