.axis { display: grid; grid-template-columns: 24rem 1fr 11rem; gap: .75rem; padding-bottom: .5rem }
.ends { display: flex; justify-content: space-between; color: var(--muted-foreground); font-size: .8rem }
.bench { display: grid; grid-template-columns: 9rem 1fr; padding-block: .4rem; border-top: 1px solid var(--border) }
h2 { display: grid; align-content: start; padding: .5rem .5rem .25rem 0; font-size: 1rem; overflow-wrap: anywhere }
h2 small { font: 400 .8rem var(--font-sans) }
.candidate { display: grid; grid-template-columns: 14.5rem 1fr 5.5rem 4.25rem; gap: .25rem .75rem; align-items: center; min-height: 2.3rem; padding: .15rem .5rem; border-radius: .4rem }
.seated { background: color-mix(in srgb, var(--primary) 7%, var(--card)) }
.who { display: flex; flex-wrap: wrap; gap: 0 .4rem; align-items: baseline; overflow-wrap: anywhere }
.who b { font-weight: 400 }
.seated b, .seated .minutes { font-weight: 650 }
.minutes, .choice { text-align: end; white-space: nowrap }
.stretches { display: grid; gap: .1rem; padding-block: .2rem }
.times { color: var(--paid-text); font-size: .78rem }
.bar { height: 1rem }
.bar .paid { position: absolute; inset-block: 0 }
.bar .paid:focus-visible { outline: 2px solid #3d2800; outline-offset: -2px }
.free { background: light-dark(#dcebe0, #24402f) }
.away { background: var(--away-stripes) }

@media (width < 72rem) {
  .axis, .bench { grid-template-columns: 1fr }
  .candidate { grid-template-columns: 1fr auto 4.25rem; padding-block: .5rem }
  .stretches { grid-area: 2 / 1 / auto / -1 }
}
