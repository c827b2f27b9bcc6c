.consent { grid-column: 1 / -1 }
p { display: flex; flex: 1 1 18rem; gap: .5rem; align-items: center }
p :global(svg) { flex: none }
