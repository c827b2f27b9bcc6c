.map { display: grid; gap: 3px; overflow-x: auto; padding-inline-start: 0 }
.line { display: grid; grid-template-columns: 7.25rem repeat(12, minmax(3.25rem, 1fr)); gap: 3px; text-align: center }
.line b { position: sticky; inset-inline-start: 0; z-index: 1; align-content: center; padding-inline-start: 1rem; background: var(--card); font-size: .85rem; font-weight: 600; text-align: start }
.slot { position: relative; display: grid; place-content: center; height: 2.3rem; border-radius: .25rem; font-size: .85rem }
button.slot { background: color-mix(in srgb, light-dark(var(--gold), #8a6110) var(--heat), var(--muted)) }
button.slot:hover { outline: 2px solid var(--primary) }
.best, button.best { background: #17703f; color: #fff; font-weight: 600 }
.no-quorum { background: var(--away-stripes) }
button.needs-consent { border: 1px dashed var(--primary-text); background: none; color: var(--primary-text) }
.legend :global(.key) { margin-inline-end: .35rem; color: var(--primary-text) }
