.motions { display: grid; grid-auto-flow: column; grid-auto-columns: 1fr; gap: .5rem }
