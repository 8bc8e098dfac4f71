.toolbar {
  position: relative;
  display: flex;
  align-items: center;
  gap: 4px 14px;
  height: 52px;
  padding: 4px 128px 0 16px;
}

.toolbar > :global(div:last-child button), .toolbar > button { background: #ffffff12; white-space: nowrap }
.segmented { flex: none; background: #ffffff12 }
.segmented button[aria-pressed="true"] { background: var(--plan-handle); color: #1c1303 }
.hint { margin: 0; color: var(--plan-faint); font-size: 0.93rem; line-height: 1.25 }

@media (max-width: 900px) {
  .toolbar { flex-wrap: wrap; align-content: start; height: auto; padding: 10px 12px 0 }
  .toolbar > button { display: none }
  .hint { flex: 1 0 100%; display: flex; align-items: center; min-height: 3.75rem; padding-right: 132px }
}

@media print {
  .toolbar { display: none }
}
