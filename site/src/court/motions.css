.motions { display: grid; grid-auto-flow: column; grid-auto-columns: 1fr; gap: .5rem; outline: none }
.motions > * { min-height: 2.4rem }
.motions > :not(.primary) { box-shadow: inset 0 0 0 1px var(--rule) }
