.toolbar { display: flex; flex-wrap: wrap; align-items: center; gap: .25rem .75rem; margin-top: .6rem }
.history { display: flex; margin-inline-start: auto }
.segmented { background: var(--rule) }
.segmented button { min-height: 2.3rem; color: var(--foreground) }
.segmented svg { width: 1.5rem; height: 1.5rem }

/*
 * The tip is for a mouse, and needs a garden about 33em wide to share a row with the buttons. A window
 * has that at 65em wide, beside the court, and at 42.5em high, between the bar and the brushes.
 */
@media (hover: none), (max-width: 65em), (max-height: 42.5em) {
  small { display: none }
}

/* With large text on a phone, the two brushes only just fit side by side. */
@media (width < 20em) {
  .segmented button { padding-inline: .4em }
}
