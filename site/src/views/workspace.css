.workspace { display: grid; grid-template-columns: minmax(0, 1fr) 340px }
.board { display: flex; flex-direction: column; min-height: 0; background: var(--plan-ground); color: var(--plan-ink) }
aside { overflow-y: auto; border-left: 1px solid var(--border) }

@media screen and (min-width: 901px) {
  .workspace { grid-template-rows: minmax(0, 1fr); height: calc(100dvh - 52px); min-height: 540px }
}

@media (max-width: 900px) {
  .workspace { grid-template-columns: minmax(0, 1fr) }
  aside { border-left: 0 }
}
