.proposal { display: grid; grid-template-columns: 1fr auto auto; row-gap: .875rem; align-items: center }
.cheapest { border-color: var(--success) }
.verdict { display: flex; gap: .75rem; align-items: center }
.actions { grid-area: 1 / 3; margin-inline-start: 1.25rem; --gap: .25rem; flex-wrap: nowrap }
.seats { grid-column: 1 / -1; display: grid; grid-template-columns: repeat(auto-fit, minmax(8.5rem, 1fr)); gap: .375rem; margin: 0; padding: 0 }
.seats li { display: grid; align-content: start; margin: 0; padding: .375rem .625rem; border-radius: .375rem; background: var(--muted); font-size: .875rem; line-height: 1.35; overflow-wrap: anywhere }
.seats small:first-child { color: var(--muted-foreground) }
.seats em { color: var(--primary-text); font-style: normal; font-weight: 600 }
.seats .alternate { background: color-mix(in srgb, var(--primary) 13%, var(--card)) }
.seats .unfilled { background: color-mix(in srgb, var(--destructive) 10%, var(--card)); color: var(--destructive) }

@media (width < 64rem) {
  .proposal { grid-template-columns: 1fr auto }
  .proposal > :global(.session-heading) { grid-column: 1 / -1 }
  .verdict { flex-flow: row-reverse wrap; justify-content: start; row-gap: 0 }
  .cost { text-align: start }
  .actions { grid-area: 2 / 2; margin: 0 }
}
