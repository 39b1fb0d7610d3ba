.masthead { display: flex; align-items: center; gap: .5rem; max-width: calc(max(416px, 100dvh - 8.25rem) + 32.25rem); min-height: 3.75rem; margin: 0 auto; padding: 0 1.25rem }
.masthead > svg { flex: none; width: 2.4rem }
.masthead b { margin-inline-end: auto; font: 700 1.3rem/1 var(--font-heading); color: var(--primary-text) }

@media (width < calc(344px + 32.25em)) {
  .masthead { max-width: 640px; min-height: 3.25rem; gap: .3rem; padding: 0 .5rem }
  .masthead b { font-size: 1.1rem }
}

/* With large text on a phone, the title needs a row to itself. */
@media (width < 20em) {
  .masthead { flex-wrap: wrap; justify-content: end; row-gap: 0; padding-top: .3rem }
  .masthead b { width: calc(100% - 2.7rem) }
}
