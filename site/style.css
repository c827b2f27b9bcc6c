@import "stet/look";

@palette { color: #1d4a86; gray: warm }

:root {
  --navy: #14284a;
  --gold: #f2b63d;
  /* Gold always means paid time, and stripes always mean away. */
  --paid-soft: light-dark(#fdf0cf, #47370f);
  --paid-text: light-dark(#6b4700, #f8d98f);
  --away-stripes: repeating-linear-gradient(135deg, light-dark(#e6e4e0, #3b3a38) 0 5px, light-dark(#f4f3f0, #2a2928) 5px 10px);
  --font-heading: "Iowan Old Style", Charter, Georgia, "Noto Serif", serif;
}

/* The frame */
.shell > header { background: var(--navy); color: var(--foreground) }
.shell > header nav { background: var(--navy) }
.shell > header nav a { color: #c3cee2 }
.shell > header nav a:is(:hover, [aria-current]) { background: #ffffff1c; color: #fff }
.shell > header nav [aria-current] svg { color: var(--gold) }
.brand { font-family: var(--font-heading); font-size: 1.3rem }
.brand svg { background: var(--gold); color: var(--navy) }
nav a { position: relative }
.attention { position: absolute; top: calc(50% - .3rem); inset-inline-end: .6rem; width: .6rem; height: .6rem; border-radius: 50%; background: var(--gold) }
@media (width < 48rem) { .attention { top: .4rem } }
.me a { display: flex; gap: .5rem; align-items: center; color: inherit; text-decoration: none }

/* Signing in */
.welcome { display: grid; grid-template-columns: repeat(auto-fit, minmax(min(26rem, 100%), 1fr)); gap: 1.5rem; align-items: center; min-height: 100dvh }
.pitch { display: grid; gap: 1.25rem; align-content: center; align-self: stretch; padding: clamp(1.5rem, 6vw, 5rem); background: var(--navy); color: #fff }
.pitch .brand { display: flex; gap: .5rem; align-items: center }
.pitch > * { margin: 0 }
.pitch .brand svg { box-sizing: content-box; padding: .35rem; border-radius: .4rem }
.pitch h1 { font-size: clamp(1.6rem, 3.4vw, 2.75rem); line-height: 1.15 }
.welcome .sign-in { width: calc(100% - 2rem) }
.sign-in { width: 100%; max-width: 24rem; margin-inline: auto }
.signed-out { visibility: hidden }
.sign-in-again { width: 26rem; border: 0; background: none; box-shadow: none }
.sign-in-again[open] { display: grid; gap: 1rem }
.sign-in-again > .row { order: -1 }
.sign-in-again::backdrop { background: var(--background) }

/* Printing a dialog. The look only covers the screen behind it, whose text a PDF would keep.
   The time-off request has more rules of its own, in src/request_letter.css. */
@media print {
  :has(:modal) > :not(:modal, :has(:modal)), .signed-out { display: none !important }
  body :has(:modal):not(.signed-out) { display: contents !important }
}

/* What several screens share */
.card p, .notice p, .session-heading h3 { max-width: none; margin-block: 0 }
.card-title { --gap: .25rem; flex-wrap: nowrap }
.card-title > :first-child { flex: 1; min-width: 0; overflow-wrap: anywhere }
.person { display: flex; gap: .625rem; align-items: center; min-width: 0 }
.person > div { display: grid; line-height: 1.3; overflow-wrap: anywhere }
.person strong { font-weight: 600 }
.person small { color: var(--muted-foreground) }
.vacant { border: 1px dashed var(--muted-foreground); background: none }
dialog.confirm p { white-space: pre-line }
.short-form { max-width: 34rem }
.pair { display: grid; grid-auto-flow: column; grid-auto-columns: minmax(0, 1fr); gap: .75rem }
.weekdays { display: flex; flex-flow: row wrap; gap: .25rem }
.weekdays label { display: flex; flex: 1; flex-direction: column; gap: .2rem; align-items: center; padding-block: .5rem .3rem; border-radius: .4rem; background: var(--muted) }
.weekdays > :not(label, legend) { order: 1; width: 100% }
.notice { display: flex; flex-flow: row wrap; gap: .5rem 1rem; align-items: center; justify-content: space-between }
.cards { display: grid; gap: .75rem; padding: 0; list-style: none }
.cards > li { margin: 0 }
.cards:empty { display: none }
.cost { display: grid; line-height: 1.25; text-align: end }
.cost strong, .allowance strong { font-size: 1.4rem; font-weight: 650; font-variant-numeric: tabular-nums; white-space: nowrap }
.cost small:not(.warning) { color: var(--muted-foreground) }

.session-heading { display: flex; gap: .875rem; align-items: center; min-width: 0; overflow-wrap: anywhere }
.session-heading h3 { font-size: 1.1rem }
.session-heading a { color: inherit; text-decoration: none }
.session-heading a:hover { text-decoration: underline }
.date-tile { display: grid; flex: none; width: 3rem; overflow: hidden; border: 1px solid var(--border); border-radius: .4rem; text-align: center }
.date-tile small { background: var(--navy); color: #fff; font-size: .68rem; letter-spacing: .06em; text-transform: uppercase }
.date-tile b { font-size: 1.2rem; line-height: 1.6 }

/* Bars of time */
.allowance { display: flex; flex-wrap: wrap; gap: .5rem 1rem; align-items: baseline; justify-content: space-between }
.bar { position: relative; display: flex; width: 100%; height: .625rem; overflow: hidden; border-radius: .3rem; background: var(--muted) }
.legend { display: flex; flex-wrap: wrap; gap: .25rem 1rem; color: var(--muted-foreground); font-size: .85rem }
.swatch { display: inline-block; width: .7rem; height: .7rem; margin-inline-end: .35rem; border-radius: .2rem }
.used { background: var(--primary) }
.paid { background: var(--gold) }
