.workspace { display: grid; grid-template-columns: minmax(0, 1fr) 340px }
.board { display: flex; flex-direction: column; min-height: 0; background: var(--plan-ground); color: var(--plan-ink) }

/* The dock's height is fixed, so that the plan doesn't shift under the pointer when it's pressed. */
.dock {
  display: grid;
  grid-template-columns: 350px minmax(0, 1fr);
  height: 176px;
  border-top: 1px solid var(--plan-grid);
  background: var(--plan-ceiling);
}

aside { overflow-y: auto; border-left: 1px solid var(--border) }

@media screen and (min-width: 901px) {
  .workspace { grid-template-rows: minmax(0, 1fr); height: calc(100dvh - 52px); min-height: 540px }
}

@media (max-width: 900px) {
  .workspace { grid-template-columns: minmax(0, 1fr) }
  .dock { grid-template-columns: minmax(0, 1fr); height: auto }
  aside { border-left: 0 }
}

@media print {
  .workspace { display: block }
  .board { color-scheme: light }
  .dock, aside { display: none }
}
