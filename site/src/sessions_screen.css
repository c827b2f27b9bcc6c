h4 { color: var(--muted-foreground); font: 600 .75rem var(--font-sans); letter-spacing: .05em; text-transform: uppercase }
.own-part { display: flex; gap: .5rem; align-items: center; color: var(--primary-text); font-weight: 600 }
.released { display: grid; grid-template-columns: repeat(auto-fill, minmax(min(16rem, 100%), 1fr)); gap: 1rem; margin: 0; padding: 0 }
.released li { align-items: start; margin: 0 }
.time-off { justify-self: start; margin-top: .25rem; padding: .15rem .4rem; border-radius: .3rem; background: var(--paid-soft); color: var(--paid-text); font-size: .85rem }
.buttons { padding-top: 1rem; border-top: 1px solid var(--border) }
