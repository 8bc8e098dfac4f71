input { width: 100%; font-variant-numeric: tabular-nums }

details { margin: 0; padding: 0; border: 0; border-top: 1px solid var(--border); border-radius: 0 }
summary { display: flex; align-items: center; gap: 8px; padding: 12px 16px }
summary h2 { margin: 0; font-size: 1rem; white-space: nowrap }
summary span {
  flex: 1;
  overflow: hidden;
  color: var(--muted-foreground);
  font-size: 0.84rem;
  font-weight: 400;
  text-align: end;
  text-overflow: ellipsis;
  white-space: nowrap;
}

.folded { display: grid; grid-template-columns: 1fr 1fr; align-items: end; gap: 10px; margin: 0; padding: 0 16px 16px }
