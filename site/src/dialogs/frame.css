.frame { width: min(48rem, 100vw - 1rem); max-width: none; background: var(--paper) }
header { display: flex; flex-wrap: nowrap; align-items: center; justify-content: space-between }
h2 { margin: 0; font-size: 1.7rem }
