section { display: grid; align-content: start; gap: 7px; padding: 12px 16px }
section:focus-visible { outline-offset: -3px }
header { display: flex; align-items: center; gap: 6px }
h2 { flex: 1; margin: 0; font-size: 1rem; line-height: 28px }
p { margin: 0; color: var(--plan-faint); font-size: 0.9rem }
.measure { color: var(--plan-ink) }

.fields { display: grid; grid-auto-columns: 1fr; grid-auto-flow: column; gap: 6px }
.fields :global(label) { gap: 2px; color: var(--plan-faint); font-size: 0.84rem }
.fields :global(input) { padding-inline: 7px; background: var(--plan-ground); color: var(--plan-ink) }
.fields select { padding-inline-start: 7px; background-color: var(--plan-ground); color: var(--plan-ink) }

/* The hang's long label runs on over the angle, which names itself. */
.passing { grid-template-columns: 84px minmax(0, 1fr) 120px; align-items: end }
.passing :global(label) { grid-template-columns: minmax(0, 1fr); white-space: nowrap }

button { background: #ffffff1a }
button:hover { background: #ffffff2e }
