.invitation { max-width: none }

@media (width >= 64rem) {
  .invitation { display: grid; grid-template-columns: 2fr 2fr 1fr auto; gap: .75rem; align-items: end }
  .invitation button { align-self: end; margin: 0 }
  .invitation p { grid-column: 1 / -1 }
}
