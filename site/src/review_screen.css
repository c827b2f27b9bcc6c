.benches { padding-block: .75rem .25rem }
.decision { position: sticky; bottom: 1rem; display: flex; flex-wrap: wrap; gap: .75rem 1.5rem; align-items: center; justify-content: space-between; padding-block: .875rem; box-shadow: 0 4px 24px #0002 }
.notice { width: 100% }
dl { display: flex; gap: clamp(1rem, 3vw, 2.5rem); margin: 0 }
dt { color: var(--muted-foreground); font-size: .8rem; font-weight: 400 }
dd { margin: 0; font-size: clamp(1rem, 2vw, 1.3rem); font-weight: 650; white-space: nowrap }

@media (width < 48rem) {
  .decision { position: static }
  .decision > button { width: 100% }
}
