.motions { display: flex; flex-wrap: wrap; gap: .5rem; outline: none }
.motions > * { flex: 1 9rem; min-height: 2.4rem }
.motions > :not(.primary) { box-shadow: inset 0 0 0 1px var(--rule) }
