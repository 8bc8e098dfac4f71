.toolbar { display: flex; align-items: center; gap: 4px 14px; height: 52px; padding: 8px 16px 0 }
.segmented { flex: none; background: #ffffff12 }
.segmented button[aria-pressed="true"] { background: var(--plan-handle); color: #1c1303 }
.hint { margin: 0; color: var(--plan-faint); font-size: 0.93rem; line-height: 1.25 }

@media (max-width: 900px) {
  .toolbar { flex-wrap: wrap; align-content: start; height: auto }
  .hint { flex: 1 1 10rem; display: flex; align-items: center; min-height: 2.75rem }
}
