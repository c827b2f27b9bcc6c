.weeks { display: grid; grid-template-columns: repeat(7, minmax(0, 1fr)); gap: 1px; overflow: hidden; border: 1px solid var(--border); border-radius: var(--radius); background: var(--border) }
.weekday { padding: .4rem .6rem; background: var(--muted); color: var(--muted-foreground); font-size: .8rem; font-weight: 600 }
.day { min-height: 5.5rem; padding: .3rem; background: var(--card) }
.day.past { background: var(--muted) }
.day[aria-current] { box-shadow: inset 0 3px 0 var(--primary); font-weight: 700 }
.date { display: flex; align-items: center; justify-content: space-between; width: 100%; padding: .2rem .3rem; font-size: .85rem }
.add { opacity: .25 }
.date:hover .add, .date:focus-visible .add { opacity: 1 }
.events { display: grid; gap: .2rem }
.event { display: block; padding: .25rem .4rem; border-radius: .3rem; font-size: .78rem; font-weight: 400; line-height: 1.3; text-align: start; white-space: normal }
.shift { background: var(--paid-soft); color: var(--paid-text) }
.absence { background: var(--away-stripes); color: var(--foreground) }
.session { background: var(--primary); color: var(--primary-foreground); text-decoration: none }
.session b { display: block }
.skipped { background: none; color: var(--muted-foreground); text-decoration: line-through }

@media (width < 48rem) {
  .weeks { grid-template-columns: 1fr }
  .day { display: grid; grid-template-columns: 8rem 1fr; gap: .5rem; align-items: center; min-height: 2.6rem }
}
