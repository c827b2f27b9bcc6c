dl { display: grid; grid-template-columns: 1fr 1fr; gap: .75rem; margin: 0 }
dt { color: var(--muted-foreground); font-size: .8rem; font-weight: 400 }
dd { margin: 0; font-size: 1.3rem; font-weight: 650 }
p { margin: 0 }
