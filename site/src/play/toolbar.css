.toolbar { display: flex; flex-wrap: wrap; align-items: center; gap: .25rem .75rem; margin-top: .6rem }
.history { display: flex; margin-inline-start: auto }
.segmented { background: var(--rule) }
.segmented button { min-height: 2.3rem; color: var(--foreground) }
.segmented svg { width: 1.5rem; height: 1.5rem }

@media (hover: none), (max-width: 65em), (max-height: 42.5em) {
  small { display: none }
}

@media (width < 20em) {
  .segmented button { padding-inline: .4em }
}
