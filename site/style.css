@import "stet/look";

@palette { color: #e8730c; gray: cool }

:root {
  --radius: 8px;
  --font-size: 14px;

  /* The plan is a blueprint on screen, and ink on white when it's on a sheet. */
  --plan-ground: light-dark(#fff, #0b1a2e);
  --plan-ceiling: light-dark(#fff, #11263f);
  --plan-grid: light-dark(#e1e7ee, #24425f);
  --plan-wall: light-dark(#33404f, #8fb0d3);
  --plan-ink: light-dark(#1a2430, #e8f0fa);
  --plan-faint: light-dark(#5d6b7a, #8aa4c0);
  --plan-alarm: light-dark(#d1242f, #ff6b6b);
  --plan-handle: #ffb454;
}

/* A pipe has the same color everywhere, by its place in the row. */
.pipe-1 { --pipe: light-dark(#e39b00, #ffc53d) }
.pipe-2 { --pipe: light-dark(#0aa5c2, #3fd4ee) }
.pipe-3 { --pipe: light-dark(#e0569b, #ff8ac2) }
.pipe-4 { --pipe: light-dark(#4ba82e, #8fe06a) }
.pipe-5 { --pipe: light-dark(#8f74ee, #b9a4ff) }
.pipe-6 { --pipe: light-dark(#ea7232, #ff9a5e) }
.pipe-7 { --pipe: light-dark(#4a8ff0, #7db4ff) }
.pipe-8 { --pipe: light-dark(#a3a314, #e2e45c) }
.pipe-9 { --pipe: light-dark(#17ab8b, #55e3bf) }
.pipe-10 { --pipe: light-dark(#b08968, #dcb898) }

/* A pipe's number, on a dot of its color. */
.pipe-dot {
  display: inline-grid;
  flex: none;
  place-items: center;
  width: 1.45em;
  height: 1.45em;
  border-radius: 50%;
  background: var(--pipe);
  color: #0b1420;
  font-size: 0.9em;
  font-weight: 700;
  line-height: 1;
  print-color-adjust: exact;
}

.full-row { grid-column: 1 / -1; margin: 0 }

@media print {
  :root { color-scheme: light }
}
